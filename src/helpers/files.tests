// Files to import.

pub const header = "order,name,email,model,delivered_on,return_asked_on,return_reason"

// Four deliveries, of which Bo's and Cy's have a return. On March 1, Ann's questionnaire is due.
pub const week = """
  order,name,email,model,delivered_on,return_asked_on,return_reason
  1001,Ann Lee,ann@example.com,Cloud,2027-02-22,,
  1002,"Ray, Bo",bo@example.com,cloud,2027-01-10,2027-02-05,too firm
  1003,Cy Orr,cy@example.com,Cloud,2027-02-20,2027-02-27,Changed mind
  1004,Di Fox,di@example.com,Cloud,2027-02-28,,

  """

// The same rows, as another spreadsheet might save them.
pub const week_saved_again: Text = "\u{feff}"
  + """
    RETURN_REASON,RETURN_ASKED_ON,DELIVERED_ON,MODEL,EMAIL,NAME,ORDER,PRICE
    ,,2027-02-22,Cloud, ann@example.com ,Ann Lee,1001,899
    too firm,2027-02-05,2027-01-10,cloud, bo@example.com ,"Ray, Bo",1002,899
    Changed mind,2027-02-27,2027-02-20,Cloud, cy@example.com ,Cy Orr,1003,"1,099"
    ,,2027-02-28,Cloud, di@example.com ,Di Fox,1004,899
    ,,,,,,,

    """.replace("\n", "\r\n")

pub fn file_of(lines: [Text]) -> Text { "{header}\n{lines.join("\n")}\n" }

// That many new deliveries, whose orders count up from 0.
pub fn many_rows(count: Size) -> Text {
  file_of(List.filled_by(count, i => "{i},C{i},c{i}@example.com,Cloud,2027-02-28,,"))
}

// One delivery that week.csv doesn't have.
pub fn more() -> Text { file_of(["2000,Eve,eve@example.com,Cloud,2027-02-28,,"]) }

// The first row is good, and each of the others has a problem.
pub fn six_problems() -> Text {
  file_of([
    "A-2,Al,al@example.com,Cloud,2027-02-28,,",
    "A-3,Al,al@example.com,Clod,2027-02-28,,",
    "A-4,Al,al@example.com,Cloud,02/03/2027,,",
    "A-5,Al,al@example.com,Cloud,2027-03-02,,",
    "A-6,Al,ann,Cloud,2027-02-28,,",
    "A-7,Al,al@example.com,Cloud,2027-02-28,,",
    "a-7,Al,al@example.com,Cloud,2027-02-28,,",
  ])
}

// week.csv, where Bo's return is before his delivery, has no date, or is of an unknown model.
pub fn bo_has_a_problem() -> Text {
  each(
    week.replace("2027-02-05", "2027-01-09"),
    week.replace("2027-02-05", ""),
    week.replace("cloud", "Clod"),
  )
}
