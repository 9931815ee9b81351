// The definitions behind the claims about padding and truncating.

part of annotated

// Whether this text has `source` at `start`, and no annotations on either side of it.
pub spec fn Annotated.is_padding_of(self, source: Annotated<A>, start: Int) -> Bool {
  end = start + source.plain.size
  source.is_range_of(self, start, end)
    and @layers() == uniform<A>([], start) + source.layers() + uniform<A>([], @plain.size - end)
}

// Whether this text is the start of `source`, and then `marker` inside what enclosed all the rest.
pub spec fn Annotated.is_truncation_of(self, source: Annotated<A>, marker: [u8]) -> Bool {
  before = source.layers()
  kept = @plain.size - marker.size
  0 <= kept <= source.plain.size
    and @plain == source.plain.bytes[..kept] + marker
    and @layers() == before[..kept] + uniform(enclosing(before, kept, before.size), marker.size)
}

pub spec fn spaces(count: Int) -> [u8] { repeated_byte(' ', max(count, 0)) }
