// A dive boat that's booked, and has yet to be logged or canceled, as it bears on a party's plan.
import ./resort_time { full, short }

// `ends` is when its last dive should end.
pub data Outing { key boat_id: Text, leaves: Moment, ends: Moment, site: Text = "" }

pub fn Outing.is_out(self, now: Moment) -> Bool { @leaves <= now }

// Such as "the boat to Manta Point, Tue 2 Mar 09:00 to 11:30".
pub fn Outing.description(self) -> Text {
  destination = if @site.is_blank() { "" } else { " to {@site}" }
  "the boat{destination}, {full(@leaves)} to {short(@ends)}"
}

pub fn describe_all(outings: [Outing]) -> Text {
  outings.sorted_by(it => it.ends).map(it => it.description()).join(", and ")
}
