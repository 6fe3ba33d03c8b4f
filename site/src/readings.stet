// The small pieces that show a party's outlook.
import ./outlook { Outlook, Reading }

pub view Countdown(reading: Reading) {
  <div class="reading tone-{reading.tone.name}">
    <strong>{reading.headline}</strong>" "<small>{reading.detail}</small>
  </div>
}

pub view TwoLines(first: Str, second: Str) {
  <div class="reading"><span>{first}</span>" "<small>{second}</small></div>
}

pub view StatusBadge(outlook: Outlook) {
  status = outlook.status()

  <span class="badge {status.color}">{status.label}</span>
}

pub view PartyLink(outlook: Outlook) {
  <div class="reading">
    <a class="row-link" href="/parties/{outlook.id}">{outlook.party.guests.name}</a>
    " "
    <small>{outlook.subtitle()}</small>
  </div>
}
