// The offices that main.tests runs in, besides the one in examples/. Each gives all of its records
// and ties, and none builds on another.

// `lines` are those of its records, without their padding and their trailer.
pub data Office { lines: List<Text>, ties: Text }

pub fn records_file(lines: [Text]) -> Text {
  households = lines.count(line => line.starts_with("H"))
  trailer = "T{households.zero_pad(7)}{(lines.size - households).zero_pad(9)}"
  (lines + [trailer]).map(line => "{line.pad_end(80)}\r\n").join("")
}

// Those who are in several offices. A line has its number before this, and its code and its
// mother's and father's lines after.
const yusuf = "P101      Darwan                    Yusuf                     M19810314"
const leila = "P102      Keshmi                    Leila                     F19840702"
const samir = "P103      Darwan                    Samir                     M20121130"
const maryam = "P105      Oresh                     Maryam                    F19570101"
const rose = "P201      Mulenzi                   Rose                      F19690520"
const patrice = "P203      Mulenzi                   Patrice                   M19901201"
const nana = `P301      Mulenzi                   Agnes, "Nana"             F19960417`

// A family, and two people who share only a surname. Ties that a test adds begin on line 4.
pub const office_of_five = Office {
  lines: [
    "HC100      03",
    "P01{yusuf}PA0000",
    "P02{leila}SP0000",
    "P03{samir}CH0201",
    "HC200      02",
    "P01{rose}PA0000",
    "P02{patrice}NR0000",
  ],
  ties: "P101,spouse,P102\nP101,parent,P103\nP102,parent,P103\n",
}

// It has a grandmother, a tie to a label, a name that CSV has to quote and someone with one name.
pub const office_of_eight = Office {
  lines: [
    "HC100      04",
    "P01{yusuf}PA0400",
    "P02{leila}SP0000",
    "P03{samir}CH0201",
    "P04{maryam}PR0000",
    "HC200      02",
    "P01{rose}PA0000",
    "P02{patrice}NR0000",
    "HC300      02",
    "P01{nana}PA0000",
    "P02P302      Bakoyo                                              F20210605CH0100",
  ],
  ties: "P101,spouse,P102\nP101,parent,P103\nP102,parent,P103\nP105,parent,P101\n"
    + "P301,parent,P302\n~father of P302,parent,P302\n",
}

// Patrice was registered a century too early and as a relative, and Agnes's child as Baby.
pub const office_with_slips = Office {
  lines: [
    "HC100      04",
    "P01{yusuf}PA0400",
    "P02{leila}SP0000",
    "P03{samir}CH0201",
    "P04{maryam}PR0000",
    "HC200      02",
    "P01{rose}PA0000",
    "P02P203      Mulenzi                   Patrice                   M19201201OR0000",
    "HC300      02",
    "P01{nana}PA0000",
    "P02P302      Bakoyo                    Baby                      F20210605CH0100",
  ],
  ties: "P101,spouse,P102\nP101,parent,P103\nP102,parent,P103\nP105,parent,P101\n"
    + "P301,parent,P302\n~father of P302,parent,P302\n",
}

// C700 has three sisters, with the ties that are drafted for them.
pub const office_with_sisters = Office {
  lines: [
    "HC100      03",
    "P01{yusuf}PA0000",
    "P02{leila}SP0000",
    "P03{samir}CH0201",
    "HC200      01",
    "P01{patrice}PA0000",
    "HC300      02",
    "P01P301      Mulenzi                   Agnes                     F19960417PA0000",
    "P02P302      Bakoyo                    Ines                      F20210605CH0100",
    "HC700      03",
    "P01P701      Aro                       Ana                       F19900105PA0000",
    "P02P702      Aro                       Bea                       F19920206SB0000",
    "P03P703      Aro                       Cia                       F19940307SB0000",
  ],
  ties: "P101,spouse,P102\nP101,parent,P103\nP102,parent,P103\nP301,parent,P302\n"
    + "P702,sibling,P701\nP703,sibling,P701\n",
}
