// What each format of patch does. Builds have to agree on every detail of a format, down to its
// predictions, so never change a row here, and add a new one instead. The sender's choice among
// the formats is in sender.stet.
import ./plan { Catalog }

// A patch begins with its format's byte. The rows are in the order in which builds learned them.
pub table Format | byte: u8 | predictor: Predictor | carries_windows: Bool
    | carries_clock_times: Bool {
  first   | 0xc5 | :basic       | false | false
  second  | 0xc6 | :for_circles | false | false
  third   | 0xc7 | :for_circles | true  | false
  fourth  | 0xc8 | :basic       | false | true
  fifth   | 0xc9 | :for_circles | false | true
  sixth   | 0xca | :for_circles | true  | true
  seventh | 0xcb | :for_ties    | true  | false
  eighth  | 0xcc | :for_ties    | true  | true
}

pub const latest: Format = :eighth

// How both ends turn a plan's links into the graph that they walk, earliest first.
// - `tie_order` is the order of a crew member's tasks that have the same start and duration in the
//   old plan.
// - If it `passes_markers`, a task doesn't wait for a milestone that marks its own start.
// - If it `unties_knots`, a circle of tasks that start together moves as one, and isn't cut.
// - If it `cuts_backward_links`, a circle is cut at its links to tasks that started later. Any
//   circle that's left is cut at the link that closes it.
pub table Predictor | tie_order: TieOrder | passes_markers: Bool | unties_knots: Bool
    | cuts_backward_links: Bool {
  basic       | :lines_only  | false | false | false
  for_circles | :links_first | true  | false | true
  for_ties    | :lines_first | true  | true  | true
}

pub type TieOrder =
  | lines_only   // They keep the order of their lines.
  | links_first  // One moves up above any task that starts with it and is linked to follow it.
  | lines_first  // They keep the order of their lines, unless that makes a circle with the links.

pub fn Format.of_byte(byte: u8) -> Format? { Format.all.first_where(format => format.byte == byte) }

// Whether the format has all that the plans in the catalog need.
pub fn Format.can_carry(self, catalog: Catalog) -> Bool {
  (@carries_windows or not catalog.mentions_windows)
    and (@carries_clock_times or not catalog.mentions_clock_times)
}

// Returns the earliest format that has this predictor and can carry the plans, if any does.
pub fn Predictor.format_for(self, catalog: Catalog) -> Format? {
  Format.all.first_where(format => format.predictor == self and format.can_carry(catalog))
}
