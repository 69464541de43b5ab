// A patch's files, grouped by folder. A file's id is its position in the patch.
import extra/viewers/trees { Item }
import ./patch { Patch }

// They stay in the patch's order, which is the order that they're read in.
pub fn file_tree(patch: Patch) -> List<Item> {
  var items = List<Item>()
  for index, file in patch.files {
    (group, name) = group_and_name(patch.series_label(index), file.new_path)
    leaf = Item { id: "{index}", label: name }
    if group.is_empty() {
      items.push(leaf)
    } else if edit items.last() is some(branch) and branch.is_branch and branch.label == group {
      branch.children.push(leaf)
    } else {
      items.push(Item {
        id: "group {index}",
        label: group,
        children: [leaf],
        is_branch: true,
        starts_open: true,
      })
    }
  }

  items
}

// The files of a series are grouped by their patch instead.
fn group_and_name(series_label: Text?, path: Str) -> (Text, Text) {
  if series_label is some(label) { return (label, path) }
  if path.cut_last('/') is (folder, some(name)) { (folder, name) } else { ("", path) }
}
