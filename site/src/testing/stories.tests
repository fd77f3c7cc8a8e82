// The tables, clips and stories that several files of page tests use.
import ../rules/packing { Cover, pack }
import ../rules/privacy { Privacy }
import ../rules/sheet { Sheet }
import ../rules/step { Step }
import ../rules/timeline { Timeline }

pub const sales_table = "shop\tsales\nA\t10\nB\t-4\nA\t\nA\t20\nB\t-4\nB\t-1\n"
pub const shop_table = "shop,sales\nA,1\nA,3"

pub const pay_table = """
  badge,phone,dept,pay
  KX7,555-0101,Sales,
  KX7,555-0101,Sales,90
  AB2,555-0102,Sales,70
  MM4,555-0103,Legal,50
  ,555-0104,Legal,60
  """

pub const pay_steps: List<Step> = [
  :remove_blanks(["pay"]),
  :merge_duplicates(["badge"], :first),
  :group(["dept"]),
  :average("pay"),
]

pub const swap_first_two = "Swap Remove blanks in pay with Merge duplicates by badge"
pub const swap_back = "Swap Merge duplicates by badge with Remove blanks in pay"

pub const rates_table = """
  who,rate,v
  a,"2,5","1,250"
  b,"3,5",
  c,"4,5","2,500"
  d,"5,5",
  """

// A's record was corrected twice, and its latest copy is in the middle.
pub const corrected_table = """
  id,updated,dept,pay
  A,2026-01-05,Sales,50
  B,2026-02-01,Sales,70
  A,2026-11-20,Legal,90
  A,2026-03-09,Sales,60
  C,2026-04-01,Legal,40
  """

pub const corrected_steps: List<Step> = [
  :merge_duplicates(["id"], :first),
  :group(["dept"]),
  :average("pay"),
]

// A has two copies, with these for their dates.
pub fn undated_table(first: Str, second: Str) -> Text {
  "id,updated,pay\nA,{first},50\nA,{second},90\nB,2026-02-01,70"
}

pub fn story_file(table: Str, steps: [Step], choices: [Privacy], cover: Cover = Cover {}) -> Text {
  pack(Sheet.read(table), Timeline(steps), choices, cover).file()
}

pub fn pay_story(title: Str = "Pay by department", note: Str = "") -> Text {
  story_file(pay_table, pay_steps, [:disguise, :leave_out, :keep, :keep], cover: Cover {
    title,
    note,
  })
}

// A story's file, byte for byte. It has both ways of saving a merge, and both decimal marks.
pub const merges_parcel = `{"title":"Shared story","note":"","timeline":{"clips":[{"id":0,"step":{"merge_duplicates":[]},"length":5000},{"id":1,"step":{"merge_keeping":[["id"],{"extreme":"highest","column":"day"}]},"length":5000},{"id":2,"step":{"average":"v"},"length":5000}]},"disguised":["id"],"left_out":0,"columns":[{"name":"id","has_decimal_commas":false,"cells":["#1","#1","#1","#2"]},{"name":"day","has_decimal_commas":true,"cells":["1","1","2","1"]},{"name":"v","has_decimal_commas":true,"cells":["1,5","1,5","2,5",""]}]}`
pub const merges_story = `{"rows_as_moving_dots":` + merges_parcel + `}`
