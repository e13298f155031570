// The standard's list of active formatting elements, which are opened again if another element's
// end closes them. Elements are known by their ids in the stack.

// The part of the list that follows one marker. The lists of ids can still hold some that have been
// removed, though `by_name` never ends in one.
type Section {
  by_name: Map<Text, List<Size>> = Map(),
  by_tag: Map<Size, List<Size>> = Map(),
  // Those that are waiting to be opened again, innermost first.
  suspended: List<Size> = [],
}

type Entry { section: Size, name: Text }

pub type Active { sections: List<Section>, entries: Map<Size, Entry> }

pub fn Active.new() -> Active { Active { sections: [Section {}], entries: Map() } }

pub fn Active.has(self, id: Size) -> Bool { @entries.has(id) }

// Returns the last element of a name, after the last marker.
pub fn Active.last(self, name: Str) -> Size? {
  try (try @sections[@sections.size - 1].by_name.get(name)).last()
}

// Adds an element. Of those with the same start tag, only the last three stay active.
pub fn Active.add(edit self, id: Size, name: Str, tag: Size) {
  section = @sections.size - 1
  @entries[id] = Entry { section, name }
  @sections[section].by_name.get_or_insert(name, []).push(id)
  edit identical = @sections[section].by_tag.get_or_insert(tag, [])
  identical.retain(other => @entries.has(other))
  identical.push(id)
  if identical.size > 3 { @remove(identical[0]) }
}

pub fn Active.remove(edit self, id: Size) {
  Entry { section, name } = @entries.swap_remove(id) else return
  edit named = @sections[section].by_name.get_or_insert(name, [])
  named.truncate((named.find_last_where(other => @entries.has(other)) else -1) + 1)
}

// Notes that an element has been closed.
pub fn Active.suspend(edit self, id: Size) {
  if @entries.get(id) is some(entry) { @sections[entry.section].suspended.push(id) }
}

// Returns the elements that are waiting to be opened again, innermost first.
pub fn Active.suspended(edit self) -> List<Size> {
  edit suspended = @sections[@sections.size - 1].suspended
  suspended.retain(id => @entries.has(id))
  suspended
}

// Returns the elements to open again, outermost first.
pub fn Active.resume(edit self) -> List<Size> {
  resumed = @suspended().reversed()
  @sections[@sections.size - 1].suspended.clear()
  resumed
}

// Nothing that comes before a marker is found or opened again until the marker is cleared.
pub fn Active.add_marker(edit self) { @sections.push(Section {}) }

pub fn Active.clear_to_marker(edit self) {
  for id in @resume() { _ = @entries.swap_remove(id) }
  _ = @sections.pop()
}
