// Words the report for analysts.
import unicode
import ./study { Study }

pub fn text(compared: Study) -> Text { summary(compared) }

fn summary(compared: Study) -> Text {
  rows: List<List<Text>> = [
    ["Cases compared", compared.cases.size.with_commas()],
    ["  agreeing", compared.count(:agrees).with_commas()],
    ["  disagreeing", compared.count(:disagrees).with_commas()],
  ]

  unicode.format_table(rows, [:left, :right])
}
