import ./edition { Edition }
import ./lists { list_for, printed, river }
import ./register { Register }

test "a spreadsheet has only the custodian's own parts, purposes and questions" {
  var register = printed()
  expect register.choose("a", [1, 3, 4])
  expect file_text(list_for(register, river, "Team"), "Mar 1, 2027").split_text("\r\n").list() == [
    "\u{feff}Survey,\"River, version 1\"",
    "Custodian,Team",
    `Date,"Mar 1, 2027"`,
    "Part A,Five years",
    "Part C,One year",
    `Purpose 1,To plan,"A1, A3–A4"`,
    "Purpose 2,To teach,C1",
    "Purpose 3,To report,A2",
    "A part that isn't listed here must not be used unless this custodian's list for another version allows it.",
    "Code,Part,Answers",
    "a,A,Use A1–A4",
    "a,C,Don't use C1",
    "",
  ]
}

test "a spreadsheet can't run the organizers' words as a formula" {
  text = file_text(list_for(Register(), Edition { ..river, title: "=1+1" }, "Team"), "")
  expect text.contains("'=1+1")
}
