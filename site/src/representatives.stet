// How staff tell whose a satellite is. Anyone can copy a satellite's name or a person's, but not
// the address that they've confirmed.
import ../../src/people { Person }

pub fn address_of(everyone: [Person], id: Str) -> Text? {
  everyone.first_where(it => it.id == id)?.email
}

// Only staff may list people, so draw this only for them.
pub view RepresentativeAddress(id: Text) {
  live everyone = Server.people.list()

  if address_of(@everyone else [], id) is some(address) { " · {address}" }
}
