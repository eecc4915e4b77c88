// What the tracer knows about each confirmation, and which trouble is blamed for its renewals when
// several are suspected.
import ./causes { Origin }
import ./day { Minute, SaleId }
import ./papers { Kind }
import ./troubles { Trouble }

pub type ConfirmationId = (SaleId, Kind)

pub data History {
  is_late: Bool = false,       // the desk had to chase the first one
  renewed_at: Minute? = none,  // when a renewal was last asked for, not counting chases
  is_revised: Bool = false,    // a renewal has changed its amounts
  blamed: Origin? = none,      // what led to its renewals
}

// Why a trouble is suspected of leading to a renewal, from the strongest grounds to the weakest.
pub type Grounds =
  | direct       // the desk asked while this trouble held the sale, or once its outcome was known
  | lingering    // this delay left the sale with renewals, or with a shortfall that they brought
  | hindsight    // this was seen to be a delay only after the desk had asked
  | last_resort  // the desk asked while the sale was short, and no delay is known to be behind that

// What has the blame so far. The same delay may have been seen at another time.
type Incumbent = nothing | not_a_delay | same_delay | other_delay

// Whether a new suspect takes the blame.
table takes_blame(grounds: Grounds, incumbent: Incumbent) -> Bool {
  _            | :nothing     => true
  :direct      | _            => true   // The latest request is the one that went wrong.
  :lingering   | :same_delay  => false  // The time that it first led to a renewal stands.
  :lingering   | _            => true
  :hindsight   | :not_a_delay => true   // A delay comes before an ordinary wait,
  :hindsight   | _            => false  // but not before a delay that was already known.
  :last_resort | _            => false
}

pub type Histories { pub readonly all: Map<ConfirmationId, History> }

pub fn Histories.new() -> Histories { Histories { all: Map() } }

fn Histories.of(edit self, id: ConfirmationId) -> edit History {
  @all.get_or_insert(id, History {})
}

pub fn Histories.note_late(edit self, id: ConfirmationId) { @of(id).is_late = true }

pub fn Histories.note_renewal(edit self, id: ConfirmationId, now: Minute) {
  @of(id).renewed_at = now
}

pub fn Histories.note_revision(edit self, id: ConfirmationId) { @of(id).is_revised = true }

// This is the only way that a renewal's blame changes.
pub fn Histories.suspect(edit self, id: ConfirmationId, origin: Origin, grounds: Grounds) {
  incumbent: Incumbent = match @all.get(id)?.blamed {
    none => :nothing
    some(blamed) if not @is_delay(blamed) => :not_a_delay
    some(blamed) => if origin.is_like(blamed) { :same_delay } else { :other_delay }
  }

  if takes_blame(grounds, incumbent) { @of(id).blamed = origin }
}

// A delay is an uncertain closing or a late confirmation. Unlike an ordinary wait, it goes on being
// blamed once it's over, for the renewals that it leaves.
pub fn Histories.is_delay(self, origin: Origin) -> Bool {
  origin.trouble is :uncertain or @is_late(origin.sale, origin.trouble)
}

// Whether the trouble is the wait for a first confirmation that has had to be chased.
pub fn Histories.is_late(self, sale: SaleId, trouble: Trouble) -> Bool {
  trouble is :missing(kind) and @all.get((sale, kind))?.is_late == true
}

// What led to the renewals that changed any of these amounts. Of several, a change from before the
// latest delay did no harm.
pub fn Histories.behind_revision(self, amounts: [ConfirmationId]) -> Origin? {
  revised = amounts.filter(id => @all.get(id)?.is_revised == true)
  behind: List<Origin> = revised.filter_map(id => @all[id].blamed)
  latest = behind.filter(origin => @is_delay(origin)).max_by(origin => origin.as_of)
    else return @all[try revised.first()].blamed
  behind.first_where(origin => origin.is_like(latest))
}
