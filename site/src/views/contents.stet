// The lists of files and of comments, which lead to their places in the patch.
import icons { Icon }
import extra/tree_view
import widgets/shortcuts
import widgets/tabs
import ../rules/file_tree { file_tree }
import ../rules/remarks { describe_place, in_patch_order }
import ../state/commands { Command }
import ../state/comments
import ../state/cursor
import ../state/notebook
import ../state/screen
import ./thread { KindLabel }

type Section = files | comments

pub view Contents(on.leave) {
  var section = Section.files

  <nav aria-label="Contents">
    <tabs.Tabs
      id="contents"
      class="tabs"
      aria-label="Lists"
      items={Section.all}
      selected={@section}
      on.select={@section = value}
    >
      view label(tab) {
        match tab {
          :files => "Files ({notebook.patch.files.size})"
          :comments => "Comments ({notebook.review.notes.comments.size})"
        }
      }
    </tabs.Tabs>
    <tabs.Panel id="contents" class="panel">
      match @section {
        :files => <FileList on.leave={on.leave()}/>
        :comments => <CommentList on.leave={on.leave()}/>
      }
    </tabs.Panel>
    if not screen.is_narrow { <KeyHints/> }
  </nav>
}

view KeyHints() {
  <div class="hints muted">
    for command in [Command.next_unread, :read_on, :question, :nitpick, :blocking] {
      <p><shortcuts.KeyCaps keys={command.keys}/>{command.label}</p>
    }
    <button class="link" on.click={screen.open(:help)}>"All shortcuts"</button>
  </div>
}

view FileList(on.leave) {
  live items = file_tree(notebook.patch.value)

  fn show(id: Str) {
    cursor.go_to_file(id.to_int() else return)
    Window.focus("changes")
    on.leave()
  }

  // Letters that are typed in the tree look for a file, and aren't shortcuts.
  <tree_view.Tree
    class="tree"
    items={@items}
    label="Files"
    on.select={show(value)}
    on.keydown={event.stop_propagation()}
  >
    view text(row) {
      if row.id.to_int() is not none and row.label.cut_last('/') is (folder, some(name)) {
        <span class="name path" title={row.label}>
          <bdi dir="ltr"><span class="folder muted">"{folder}/"</span><span>{name}</span></bdi>
        </span>
      } else {
        <span class="name">{row.label}</span>
      }
      if row.id.to_int() is some(index) and notebook.file_progress.get(index) is some(progress) {
        <span class="left">
          if notebook.review.is_skipped(Size(index)) {
            "skipped"
          } else if progress.unread > 0 {
            "{progress.unread} unread"
          } else if progress.changed() > 0 {
            <Icon name={icons.check}/>"read"
          } else {
            "no lines"
          }
        </span>
      }
    }
  </tree_view.Tree>
}

view CommentList(on.leave) {
  live listed = in_patch_order(notebook.review.notes.comments)

  if @listed.is_empty() {
    <p class="muted none-yet">
      "There are none yet. Click a line, or drag over several, to comment."
    </p>
  }
  for comment in @listed {
    <button
      class="plain entry"
      class.resolved={comment.is_resolved}
      data-tone={comment.kind.name}
      on.click={
        comments.go_to(comment)
        on.leave()
      }
    >
      <KindLabel comment={comment}/>
      <span class="words">{comment.text}</span>
      <small>{describe_place(notebook.patch.value, comment.place)}</small>
    </button>
  }
}
