// Finds how a transaction's edits depend on each other, and suggests the extra edits that a part
// needs. This only advises: parts.stet decides whether a part is valid.
import ./edits { Document, Edits, Number, in_order }

pub type Cause = read_its_text | overwrote_it | replaced_what_it_read

// The later edit depends directly on the earlier one.
pub data Link { later: Number, earlier: Number, document: Document, cause: Cause }

// An edit that has to go with a part, and the link that ties it to the part or to another extra.
pub data Extra { number: Number, link: Link }

// Returns the direct dependencies, in order of their later edits. Every other dependency follows
// from a chain of these, and leaving those out keeps the list as short as the edits' reads and
// writes.
pub fn links(edits: Edits) -> List<Link> {
  var found = List<Link>()
  var last_writer = Map<Document, Number>(), readers_since = Map<Document, List<Number>>()
  for later in in_order(edits) {
    change = edits[later]
    for document in change.reads {
      if last_writer.get(document) is some(earlier) {
        found.push(Link { later, earlier, document, cause: :read_its_text })
      }

      if document != change.document { readers_since.get_or_insert(document, []).push(later) }
    }

    document = change.document
    if last_writer.put(document, later) is some(earlier) and not change.reads.has(document) {
      found.push(Link { later, earlier, document, cause: :overwrote_it })
    }

    for earlier in readers_since.swap_remove(document) else [] {
      found.push(Link { later, earlier, document, cause: :replaced_what_it_read })
    }
  }

  found
}

// A part that commits early can't depend on the rest. If it's split off and stays open, the rest
// can't depend on it either. If it's dropped, all that matters is that the rest hasn't read it.
pub type Purpose = commit | split | drop

// Returns the fewest edits to add to `part` to make it valid.
pub fn extras(edits: Edits, part: Set<Number>, purpose: Purpose) -> List<Extra> {
  var needs = Map<Number, List<Extra>>()
  for link in links(edits) {
    if purpose is :commit | :split {
      needs.get_or_insert(link.later, []).push(Extra { number: link.earlier, link })
    }

    if purpose is :split or (purpose is :drop and link.cause is :read_its_text) {
      needs.get_or_insert(link.earlier, []).push(Extra { number: link.later, link })
    }
  }

  var found = List<Extra>(), reached = copy part, to_visit = part.keys()
  while to_visit.pop() is some(number) {
    for extra in needs.swap_remove(number) else [] {
      if reached.add(extra.number) {
        to_visit.push(extra.number)
        found.push(extra)
      }
    }
  }

  found.sorted_by(extra => extra.number)
}
