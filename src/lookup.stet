// Looks up a junction or a road by its number, in an index whose pages may not all have been read.
// The audit's check of an index is here too.
import ./atlas_file { Index, IndexPage, index_page_size }
import ./plan { Listing }

// The index has just these numbers and strands, in this order.
pub spec fn lists(index: Index, pages: [IndexPage], listings: [Listing]) -> Bool {
  opaque
  pages.size == listings.size.ceil_div(index_page_size)
    and index.firsts.size == pages.size
    and every k in 0..pages.size { page_lists(index.firsts[k], pages[k], listings, k) }
}

spec fn page_lists(first: Int, page: IndexPage, listings: [Listing], k: Int) -> Bool {
  start = k * index_page_size
  0 <= start < listings.size
    and first == listings[start].number
    and page.offsets.size == min(index_page_size, listings.size - start)
    and page.strands.size == page.offsets.size
    and every i in 0..page.offsets.size {
      first + page.offsets[i] == listings[start + i].number
        and page.strands[i] == listings[start + i].strand
    }
}

pub fn check_index(index: Index, pages: [IndexPage], listings: [Listing]) -> Bool {
  claim result == lists(index, pages, listings)

  if pages.size != listings.size.ceil_div(index_page_size) { return false }
  if index.firsts.size != pages.size { return false }
  for k, page in pages {
    if not check_page(index.firsts[k], page, listings, k) { return false }
  }

  true
}

fn check_page(first: Int, page: IndexPage, listings: [Listing], k: Size) -> Bool {
  require k * index_page_size < listings.size
  claim result == page_lists(first, page, listings, k)

  start = k * index_page_size
  if first != listings[start].number { return false }
  if page.offsets.size != min(index_page_size, listings.size - start) { return false }
  if page.strands.size != page.offsets.size { return false }
  for i, offset in page.offsets {
    listing = listings[start + i]
    if first.checked_add(offset) != listing.number or page.strands[i] != listing.strand {
      return false
    }
  }

  true
}

// The only page that could have the number.
pub fn page_for(index: Index, number: Int) -> Size? {
  claim is_page_for(index, number, result else -1)

  Size.of(index.firsts.partition_point(first => first <= number) - 1)
}

pub spec fn is_page_for(index: Index, number: Int, k: Int) -> Bool {
  -1 <= k < index.firsts.size
    and (k == -1 or index.firsts[k] <= number)
    and (k + 1 == index.firsts.size or index.firsts[k + 1] > number)
}

// Where the page has the number that's this far above its first.
pub fn position_in(page: IndexPage, offset: Int) -> Size? {
  claim is_position_in(page, offset, result)

  at = page.offsets.partition_point(other => other < offset)
  if page.offsets.get(at) == offset { at } else { none }
}

pub spec fn is_position_in(page: IndexPage, offset: Int, position: Size?) -> Bool {
  if position is some(at) { return page.offsets.get(at) == offset }
  if (every j in 0..page.offsets.size {
    every i in 0..j { page.offsets[i] < page.offsets[j] }
  }) {
    not page.offsets.has(offset)
  }
}

// Each of these pages that has been read is the saved one.
pub spec fn are_read_from(pages: [IndexPage], saved: [IndexPage]) -> Bool {
  pages.size == saved.size
    and every k in 0..pages.size { pages[k].offsets.size == 0 or identical(pages[k], saved[k]) }
}

pub spec fn is_ascending(listings: [Listing]) -> Bool {
  opaque
  every j in 0..listings.size {
    every i in 0..j { listings[i].number < listings[j].number }
  }
}

// An entry in the index is the listing at the same position.
pub proof fn entry_is_listed(
  index: Index,
  pages: [IndexPage],
  listings: [Listing],
  k: Int,
  at: Int,
) {
  require lists(index, pages, listings), 0 <= k < pages.size, 0 <= at < pages[k].offsets.size
  claim k < index.firsts.size and at < pages[k].strands.size and at < index_page_size
  claim listings.get(k * index_page_size + at) is some(listing)
    and listing.number == index.firsts[k] + pages[k].offsets[at]
    and listing.strand == pages[k].strands[at]
}

// Looking up a number that's listed gives its page, and then a position there.
pub proof fn listing_is_found(
  index: Index,
  pages: [IndexPage],
  listings: [Listing],
  i: Int,
  k: Int,
  position: Size?,
) {
  require lists(index, pages, listings), is_ascending(listings), 0 <= i < listings.size
  require is_page_for(index, listings[i].number, k)
  claim k == i / index_page_size and k < pages.size
  claim if is_position_in(pages[k], listings[i].number - index.firsts[k], position) {
    position is not none
  }
}
