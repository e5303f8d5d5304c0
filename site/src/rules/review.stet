// What each table thought of its dinner, and what held it up.
import ./heat
import ./incident { Happening }
import ./menu { Course, Station }
import ./party { Kind, Party }
import ./pickup { last_dealt_with }
import ./planner { Ticket }
import ./service { Service }

pub const full_marks = 100

// Remakes include the dishes that were swapped for ones that had sold out.
pub table Cause | label: Str {
  grill         | "Grill"
  fryer         | "Fryer"
  stove         | "Stove"
  remakes       | "Remakes"
}

table cause_of(station: Station) -> Cause {
  :grill => :grill
  :fryer => :fryer
  :stove => :stove
}

pub table Complaint | points: u8 | one: Str         | many: Str {
  late              | 3          | "minute late"    | "minutes late"
  lukewarm          | 6          | "lukewarm plate" | "lukewarm plates"
  cold              | 15         | "cold plate"     | "cold plates"
  split             | 5          | "split course"   | "split courses"
  missed            | 5          | "second choice"  | "second choices"
  swapped           | 10         | "changed order"  | "changed orders"
  unfed             | 50         | "missing dish"   | "missing dishes"
}

table sensitivity(kind: Kind, complaint: Complaint) -> u8 {
  :critic  | _     => 2
  :hurried | :late => 3
  _        | _     => 1
}

pub data Review {
  party: Party,
  // The cause of each minute that the table's courses were late.
  delays: List<Cause>,
  complaints: List<Complaint>,
  plates_served: Int,
  // The temperature of its coolest plate, if it was served any.
  coolest: Int?,
}

// Returns the reviews of the tables that have finished.
pub fn reviews(service: Service) -> List<Review> {
  service.parties.filter(party => service.has_finished(party)).map(party => Review(service, party))
}

fn Review.new(service: Service, party: Party) -> Review {
  delays = Course.all.flat_map(course => delays_of(service, party, course))
  served =
    service.kitchen.plates.filter(it => it.seat.table == party.table and it.served_at is not none)
  waits = served.map(plate => heat.minutes_waited(plate, service.now()))
  incidents = service.incidents.filter(it => it.table == party.table)
  split_courses = Course.all.filter(course => incidents.any(it => it.what == :split(course)))
  complaints = delays.map(_ => Complaint.late)
    + waits.filter_map(minutes => complaint_about_heat(heat.warmth(minutes)))
    + split_courses.map(_ => Complaint.split)
    + incidents.filter_map(it => complaint_about_order(it.what))

  Review {
    party,
    delays,
    complaints,
    plates_served: served.size,
    coolest: waits.map(heat.degrees).min(),
  }
}

// A late course's minutes are charged to the stations that it waited for, beginning with the most
// recent wait. Any that are left over were lost in cooking something again.
fn delays_of(service: Service, party: Party, course: Course) -> List<Cause> {
  // A table waits for its last plate, even if that never comes.
  ended_at = last_dealt_with(service.kitchen, party.table, course) else return []
  ticket = Ticket { table: party.table, arrived_at: party.arrives_at }
  late = max(0, ended_at - planner.pace(service.kitchen, ticket, course, ended_at).due_at)
  waits = service.holdups.filter(it => it.table == party.table and it.course == course).reversed()
  List.filled_by(late, i => if waits.get(i) is some(wait) {
    cause_of(wait.station)
  } else {
    :remakes
  })
}

table complaint_about_heat(warmth: heat.Warmth) -> Complaint? {
  :hot      => none
  :lukewarm => :lukewarm
  :cold     => :cold
}

fn complaint_about_order(happening: Happening) -> Complaint? {
  match happening {
    :missed(_, _) => :missed
    :swapped(_, _) => :swapped
    :went_without(_) => :unfed
    else => none
  }
}

// A late table is shown what held it up, even if it also went without.
pub type Fared = on_time | late(causes: List<(Cause, Int)>) | not_all_served | never_served

pub fn Review.fared(self) -> Fared {
  if not @delays.is_empty() { return :late(rank_causes(@delays)) }
  if not @complaints.has(:unfed) { return :on_time }
  if @plates_served == 0 { :never_served } else { :not_all_served }
}

pub fn Review.score(self) -> Int {
  claim 0 <= result <= full_marks

  lost = @complaints.sum(it => Int(it.points) * sensitivity(@party.kind, it))
  max(0, full_marks - lost)
}

// Returns the tables' mean score, to the nearest point.
pub fn mean_score(all: [Review]) -> Int? {
  if all.is_empty() { return none }
  (all.sum(review => review.score()) + all.size / 2) / all.size
}

// Adds up the minutes for each cause that has any, and puts the worst first.
pub fn rank_causes(delays: [Cause]) -> List<(Cause, Int)> {
  totals = Cause.all.map(cause => (cause, Int(delays.count(it => it == cause))))
  totals.filter(total => total.1 > 0).sorted_by(total => -total.1)
}
