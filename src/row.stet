// What a cursor or a SHOW gives, and how it's written.
import ./alternatives { Alternative }
import ./crowding { Jam }
import ./difference { Difference }
import ./group { Group }
import ./knowledge { Sight }
import ./minute { Minute }
import ./occupancy { Count }
import ./syntax
import ./units { Capacity, GroupSize, Name }

pub type Row =
  | path(Name, Capacity, Sight<Capacity>)
  | group(Name, Group, Sight<Group>)
  | minute(Minute, Count, Capacity)
  | bottleneck(path: Name, Jam, Capacity)
  | contributor(Name, GroupSize)
  | alternative(Alternative)
  | difference(Difference)

// Returns the reply to a FETCH.
pub fn page(rows: [Row]) -> Text {
  (rows.map(row => row.line()) + ["OK {rows.size}"]).join("\n")
}

fn Row.line(self) -> Text {
  match self {
    :path(name, capacity, _) | :difference(:set_path(name, capacity)) => path_line(name, capacity)
    :group(name, group, _) | :difference(:set_group(name, group)) => group_line(name, group)
    :minute(now, Count { out, back, total }, capacity) =>
      "MINUTE {minute.text(now)} OUT {out} BACK {back} TOTAL {total} CAPACITY {capacity}"
    :bottleneck(path, jam, capacity) => "BOTTLENECK {syntax.jam_text(path, jam, capacity)}"
    :contributor(name, size) => "CONTRIBUTOR {name} {size}"
    :alternative(Alternative { departures, nearest, shift }) =>
      "ALTERNATIVE {minute.text(nearest)} SHIFT {signed(shift)} "
        + "EARLIEST {minute.text(departures.from)} LATEST {minute.text(departures.until - 1)}"
    :difference(:drop_path(name)) => "DROP PATH {name}"
    :difference(:drop_group(name)) => "DROP GROUP {name}"
    :difference(:moved(name, was, now)) =>
      "MOVED {name} FROM {minute.text(was)} TO {minute.text(now)} SHIFT {signed(now - was)}"
  }
}

pub fn path_line(name: Name, capacity: Capacity) -> Text { "PATH {name} {capacity}" }

pub fn group_line(name: Name, group: Group) -> Text { "GROUP {name} {syntax.group_text(group)}" }

fn signed(minutes: Int) -> Text {
  if minutes > 0 { "+{minutes}" } else { "{minutes}" }
}
