// The fixed words of a form. Organizers can replace any of them, as with their own language.

pub table Phrase   | usual: Str {
  consent_title    | "Consent page"
  comes_apart      | "This form comes apart. Each part goes to its own custodian, and only the code at the top joins them. Please don't write your name on this page."
  separate_choices | "Each purpose is a separate choice. Tick Yes or No for each one. No tick counts as No."
  yes              | "Yes"
  no               | "No"
  part             | "Part"
  kept_by          | "Kept by"
  how_long         | "How long"
  only_if_yes      | "Answer only if you ticked Yes for this purpose on the consent page."
  tick_one         | "Tick one."
  tick_any         | "Tick all that apply."
  copy_title       | "Your copy"
  take_home        | "Take this page home with you"
  own_record       | "These are the choices on your consent page. Tick the same boxes here, for your own record."
  who_has_what     | "Who has your answers"
  withdrawing      | "To see, correct or withdraw your answers, give their custodian the code at the top of this page."
  code             | "Form code"
  turn_over        | "Please turn over"
  continues        | "Continues on the next sheet"
  empty_side       | "Nothing goes on this side"
  cut_here         | "Cut here"
}
