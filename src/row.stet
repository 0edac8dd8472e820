// What a cursor gives, and how it's written.
import ./alternatives { Alternative }
import ./crowding { Jam }
import ./draft { Sight }
import ./group { Group }
import ./minute { Minute }
import ./occupancy { Count }
import ./syntax
import ./units { Capacity, GroupSize, Name }

pub type Row =
  | path(Name, Capacity, Sight<Capacity>)
  | group(Name, Group, Sight<Group>)
  | minute(Minute, Count, Capacity)
  | bottleneck(path: Name, Jam, Capacity)
  | contributor(Name, GroupSize)
  | alternative(Alternative)

// Returns the reply to a FETCH.
pub fn page(rows: [Row]) -> Text {
  (rows.map(row => row.line()) + ["OK {rows.size}"]).join("\n")
}

fn Row.line(self) -> Text {
  match self {
    :path(name, capacity, _) => "PATH {name} {capacity}"
    :group(name, group, _) => "GROUP {name} {syntax.group_text(group)}"
    :minute(now, Count { out, back, total }, capacity) =>
      "MINUTE {minute.text(now)} OUT {out} BACK {back} TOTAL {total} CAPACITY {capacity}"
    :bottleneck(path, jam, capacity) => "BOTTLENECK {syntax.jam_text(path, jam, capacity)}"
    :contributor(name, size) => "CONTRIBUTOR {name} {size}"
    :alternative(Alternative { departures, nearest, shift }) => {
      sign = if shift > 0 { "+" } else { "" }
      "ALTERNATIVE {minute.text(nearest)} SHIFT {sign}{shift} "
        + "EARLIEST {minute.text(departures.from)} LATEST {minute.text(departures.until - 1)}"
    }
  }
}
