// Reads the pages' HTML as a chemist would read the pages.
import server/scenarios { anonymous }

// Returns the text from each `open` to the `close` that follows it.
pub fn each_between(html: Str, open: Str, close: Str) -> List<Text> {
  html.split_text(open)[1..].map<Text>(rest => rest.cut_text(close).0)
}

pub fn first_between(html: Str, open: Str, close: Str) -> Text {
  each_between(html, open, close)[0]
}

// Pairs each heading with the value in the same position.
pub fn labeled(headings: [Text], values: [Text]) -> List<Text> {
  expect headings.size == values.size
  List.filled_by(values.size, at => "{headings[at]}: {values[at]}")
}

pub fn details_on_page(id: Str) -> List<Text> {
  html = anonymous().get("/runs/{id}").body
  labeled(each_between(html, "<dt>", "</dt>"), each_between(html, "<dd>", "</dd>"))
}

// Returns the names in the legend of these runs' overlay, and the text of their rows in the list.
pub fn legend_and_rows(ids: [Text]) -> (List<Text>, List<Text>) {
  overlay = anonymous().get("/overlay?run={ids.join("&run=")}").body
  rows = each_between(anonymous().get("/").body, "<tr>", "</tr>")[1..]
  (
    each_between(overlay, "<li>", "</li>").map(entry => first_between(entry, "</svg> ", "<")),
    rows.map(row => each_between(row, ">", "<").join("")),
  )
}
