// What goes to the printer: a form, once for each code.
import ./form { Form }
import ./problems { problems_of }

// Stands where the code goes, on anything that isn't a real form.
pub const no_code = "SAMPLE"

pub type Job { pub readonly form: Form, pub readonly codes: List<Text> }
  // An unfinished survey can only be printed as a sample.
  claim @codes == [no_code] or problems_of(@form.survey).is_empty()

pub fn Job.sample(form: Form) -> Job {
  claim identical(result.form, form) and result.codes == [no_code]

  Job { form, codes: [no_code] }
}

pub fn Job.with_codes(form: Form, codes: [Text]) -> Job {
  proved require problems_of(form.survey).is_empty()
  claim identical(result.form, form) and result.codes == codes

  Job { form, codes }
}
