// The field in which a form's parties are picked.
import text_search
import unicode
import widgets/combobox { Option }
import ./outlook { Outlook }

// Text that's left in it looks like one more party, so it stops the form. To join that form, give
// it the `name` that the ids are sent under, or the `form-part` of the draft that holds them.
pub view PartyPicker(
  id: Literal,
  label: Str,
  offered: List<Outlook>,
  chosen: List<Option>,
  name: HtmlName? = none,
  on.change: List<Option>,
  ...input,
) {
  var typed = ""
  live options = offered.map(option_for).filter(it => text_search.contains(it.label, @typed))

  <label for={id}>{label}</label>
  <combobox.MultiSelect
    id={id}
    name={name}
    placeholder="Name or villa"
    chosen={chosen}
    options={@options}
    on.search={@typed = value}
    on.change={on.change(value)}
  />

  // A form doesn't heed a problem on the MultiSelect's own input.
  if objection_to(@typed) is some(objection) {
    <input type="hidden" name={name} form-problem={objection} .../>
  }
}

fn objection_to(typed: Str) -> Text? {
  unpicked = unicode.trim(typed)
  if unpicked.is_empty() {
    none
  } else {
    "“{unpicked}” has to be picked from the list, or cleared."
  }
}

// No id is dropped, so what's chosen is always what's sent.
pub fn options_for(party_ids: [Text], outlooks: [Outlook]) -> List<Option> {
  party_ids.map(id => {
    match outlooks.first_where(it => it.id == id) {
      some(outlook) => option_for(outlook)
      none => Option { value: id, label: "A party that's no longer listed" }
    }
  })
}

fn option_for(outlook: Outlook) -> Option {
  guests = outlook.party.guests
  remark = if outlook.has_left() { " (has left)" } else { "" }
  Option { value: outlook.id, label: "{guests.name}, villa {guests.villa}{remark}" }
}
