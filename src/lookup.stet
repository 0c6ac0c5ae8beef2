// Looks up a junction or a road by its number, in an index whose pages may not all have been read.
import ./atlas_file { Index, IndexPage, index_page_size }
import ./plan { Listing }

// The index has just these numbers and strands, in this order.
pub spec fn lists(index: Index, pages: [IndexPage], listings: [Listing]) -> Bool {
  opaque
  pages.size == listings.size.ceil_div(index_page_size)
    and index.firsts.size == pages.size
    and every k in 0..pages.size { page_lists(index.firsts[k], pages[k], listings, k) }
}

spec fn page_lists(first: Int, page: IndexPage, listings: [Listing], k: Int) -> Bool {
  start = k * index_page_size
  0 <= start < listings.size
    and first == listings[start].number
    and page.offsets.size == min(index_page_size, listings.size - start)
    and page.strands.size == page.offsets.size
    and every i in 0..page.offsets.size {
      first + page.offsets[i] == listings[start + i].number
        and page.strands[i] == listings[start + i].strand
    }
}

pub fn check_index(index: Index, pages: [IndexPage], listings: [Listing]) -> Bool {
  claim result == lists(index, pages, listings)

  if pages.size != listings.size.ceil_div(index_page_size) { return false }
  if index.firsts.size != pages.size { return false }
  for k, page in pages {
    if not check_page(index.firsts[k], page, listings, k) { return false }
  }

  true
}

fn check_page(first: Int, page: IndexPage, listings: [Listing], k: Size) -> Bool {
  require k * index_page_size < listings.size
  claim result == page_lists(first, page, listings, k)

  start = k * index_page_size
  if first != listings[start].number { return false }
  if page.offsets.size != min(index_page_size, listings.size - start) { return false }
  if page.strands.size != page.offsets.size { return false }
  for i, offset in page.offsets {
    listing = listings[start + i]
    if first.checked_add(offset) != listing.number or page.strands[i] != listing.strand {
      return false
    }
  }

  true
}
