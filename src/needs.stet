// Breaks a day into the places that assistants have to fill.
import ./activity { Slot }
import ./clock { day_length, Span }
import ./day { Day }
import ./shift { Worker }

const handover_step = 30

// A task that can't be done at all is worse than any number of missing minutes. This is added to
// its length.
pub const undone_task_penalty = day_length

// A task for two has a `first` seat and a `second`.
pub type SeatKind = only | first | second

// A place for one assistant, who stays for all of `span`.
pub data Seat {
  slot: Size,
  span: Span,
  kind: SeatKind,
  penalty: Int,  // How bad it is to leave it empty.
}

pub fn Seat.is_task(self, day: Day) -> Bool { day.slots[@slot].activity.is_task() }

// Returns the seats in order of their starts. A `second` comes straight after its `first`.
pub fn seats(day: Day, crew: [Worker]) -> List<Seat> {
  var found = List<Seat>()
  for index, slot in day.slots {
    whole = slot.with_travel()
    undone = undone_task_penalty + whole.size()
    match slot.activity.helpers {
      0 => {}
      1 if not slot.activity.is_task() => {
        for span in pieces(slot, day, crew) {
          found.push(Seat { slot: index, span, kind: :only, penalty: span.size() })
        }
      }
      1 => found.push(Seat { slot: index, span: whole, kind: :only, penalty: undone })
      else => {
        found.push(Seat { slot: index, span: whole, kind: :first, penalty: whole.size() })
        found.push(Seat { slot: index, span: whole, kind: :second, penalty: undone })
      }
    }
  }

  found.sorted_by(seat => seat.span.from)
}

// Cuts a background activity wherever it could be worth handing over, though not on a journey.
fn pieces(slot: Slot, day: Day, crew: [Worker]) -> List<Span> {
  var cuts: List<Int> = List.filled_by(day_length / handover_step, i => i * handover_step)
  journeys = day.slots.flat_map(each => clock.gaps_in(each.with_travel(), [each.span]))
  for span in day.slots.map(each => each.span) + journeys + crew.flat_map(worker => worker.hours) {
    cuts.extend([span.from, span.to])
  }

  // The first or the last helper may stay for just their minimum, or for as long as they can.
  whole = slot.with_travel()
  for worker in crew {
    var lengths: List<Int> = [worker.terms.minimum, worker.terms.longest]
    if worker.allowance is some(left) { lengths.push(left - 2 * worker.terms.travel) }
    for length in lengths { cuts.extend([whole.from + length, whole.to - length]) }
  }

  cuts.retain(cut => {
    whole.from < cut < whole.to and not journeys.any(journey => journey.from < cut < journey.to)
  })

  cuts.extend([whole.from, whole.to])
  cuts.sort()
  cuts.dedup()
  List.filled_by(cuts.size - 1, i => Span { from: cuts[i], to: cuts[i + 1] })
}
