// Which email addresses reach the same person.
import unicode
import server/members { Members, NewMember }

// Addresses of one mailbox have the same key. It's only for comparing, and never for mail.
fn mailbox_key(address: Str) -> Text {
  (local_part, domain) = address.cut('@')
  unicode.fold_simple("{local_part.cut('+').0}@{domain else ""}")
}

test mailbox_key {
  "Ann+x+y@Example.com" => "ann@example.com"
  "a.nn-2@example.com"  => "a.nn-2@example.com"
  "+ann@example.com"    => "@example.com"
  "ann@a+b.example"     => "ann@a+b.example"
  "ZOË+1@example.com"   => "zoë@example.com"
}

// Whether another account has the newcomer's mailbox, even one that's disabled or only invited. It
// reads a page of them at a time, so that a large town fits in a request's memory.
pub fn is_taken(everyone: Members, newcomer: NewMember) -> Bool {
  wanted = mailbox_key(newcomer.name)
  var cursor = ""
  loop {
    page = everyone.list(after: cursor, limit: 500)
    if page.items.any(it => it.id != newcomer.id and mailbox_key(it.name) == wanted) { return true }
    cursor = page.next else return false
  }
}
