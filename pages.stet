// A list of texts that's quick to copy and to join to another, since its pages are shared. Adding
// to a page that's shared copies just that page.

const page_size = 128

pub type Pages { pages: List<Frozen<List<Text>>> = [], pub readonly size: Size = 0 }

pub fn Pages.new() -> Pages { Pages {} }

// Returns the text's id.
pub fn Pages.push(edit self, take text: Text) -> Size {
  if @pages.last() is none or @pages[@pages.size - 1].size == page_size {
    var page = List<Text>()
    if not @pages.is_empty() { page.reserve_exact(page_size) }
    @pages.push(Frozen.of(page))
  }

  last = @pages.size - 1
  id = last * page_size + @pages[last].size
  @pages[last].edit_value((edit page) => page.push(text))
  @size += 1
  id
}

// `append` raises the ids of the other's texts by this.
pub fn Pages.id_after_pages(self) -> Size { @pages.size * page_size }

pub fn Pages.append(edit self, take other: Pages) {
  @size += other.size
  @pages.append(take other.pages)
}

// Returns a slice of one text. Returning the text itself would give a Str, which can't be passed on
// as a `read Text`.
pub inline fn Pages.at(self, id: Size) -> [Text] { @pages[id / page_size][id % page_size..][..1] }

pub inline fn Pages.prefetch(self, id: Size) {
  if @pages.get(id / page_size) is some(page) { page.prefetch(id % page_size) }
}
