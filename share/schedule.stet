// What the resort has set, which every party's plan follows.
import json { Json }
import ./timetable { Listing }

pub type ConnectionMinutes = Int where 1 <= it <= 1440, "Enter from 1 to 1,440 minutes."
pub type CheckoutMinutes = Int where 0 <= it <= 1440, "Enter from 0 to 1,440 minutes."
pub type WaitHours = Int where 12 <= it <= 72, "Enter from 12 to 72 hours."

// The front desk's two margins: from the seaplane's landing to the flight, and from checkout to
// the seaplane's takeoff. Here and below, `revision` goes up with each change.
pub data Transfer {
  revision: Int = 1,
  connection_minutes: ConnectionMinutes = 180,
  checkout_minutes: CheckoutMinutes = 60,
}

// The dive center's margin: from the end of a dive to any takeoff.
pub data DiveWait { revision: Int = 1, hours: WaitHours = 24 }

// These two are saved as they are, and all of each is meant for the page.
pub Transfer is Json
pub DiveWait is Json

pub data Schedule {
  listings: List<Listing> = [],
  transfer: Transfer = Transfer {},
  dive_wait: DiveWait = DiveWait {},
}

pub fn Schedule.connection(self) -> Duration { 1m * @transfer.connection_minutes }
pub fn Schedule.checkout_lead(self) -> Duration { 1m * @transfer.checkout_minutes }
pub fn Schedule.wait(self) -> Duration { 1h * @dive_wait.hours }

// ## As it would be after a change

pub fn Schedule.without(self, service_id: Str) -> Schedule {
  Schedule { ..self, listings: @listings.filter(it => it.id != service_id) }
}

// This adds the listing, or replaces the one that has its id.
pub fn Schedule.with_listing(self, listing: Listing) -> Schedule {
  var listings = copy @listings
  match listings.find_where(it => it.id == listing.id) {
    some(at) => listings[at] = listing
    none => listings.push(listing)
  }

  Schedule { ..self, listings }
}
