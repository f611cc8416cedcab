// The routes for studying a ward and planning its walks.
//
// Players number carts and households from 1, and the game's own lists count from 0.
import json { Json }
import server/http { Request, SignedIn }
import server/verbs { Verbs }
import ./access
import ./clock { shift_end, shift_start, time_text }
import ./state { database }
import ./ward { early_leaving_time, late_opening_time, LaneKind, Routine, Ward }

pub fn add_routes(edit router: http.Router<Text>) { router.read("GET /games/:id/ward", show_ward) }

data WardView is Json { transfer_point: Text, carts: Int, shift: Text, lanes: List<LaneView> }
data LaneView { name: Text, kind: LaneKind, metres: Int, households: List<DoorView> }
data DoorView { number: Int, family: Text, people: Int, home: Text }

fn show_ward(caller: SignedIn<Text>, request: Request, id: Str) -> WardView {
  database.read(request, state => {
    ward = access.game(state, access.viewer_for(caller), id).ward
    WardView {
      transfer_point: ward.streets.corner_name(ward.streets.transfer_corner),
      carts: ward.size.carts,
      shift: "{time_text(shift_start)} to {time_text(shift_end)}",
      lanes: List.filled_by(ward.streets.lanes.size, lane => lane_view(ward, lane)),
    }
  })
}

fn lane_view(ward: Ward, lane: Size) -> LaneView {
  LaneView {
    name: ward.streets.lane_name(lane),
    kind: ward.lane_kinds[lane],
    metres: ward.streets.lanes[lane].metres,
    households: ward.households_on(lane).map(index => door_view(ward, index)),
  }
}

fn door_view(ward: Ward, index: Size) -> DoorView {
  household = ward.households[index]
  DoorView {
    number: index + 1,
    family: household.family,
    people: household.people,
    home: hours_at_home(household.routine),
  }
}

fn hours_at_home(routine: Routine) -> Text {
  match routine {
    :all_morning => "all morning"
    :leaves_early => "until {time_text(early_leaving_time)}"
    :opens_late => "from {time_text(late_opening_time)}"
  }
}
