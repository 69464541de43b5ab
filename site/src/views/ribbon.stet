// A strip with a piece for each file, as wide as its share of the changes, that fills as it's read.
import ../state/cursor
import ../state/notebook

pub view Ribbon() {
  <div class="ribbon">
    for index, progress in notebook.counted_progress if progress.changed() > 0 key index {
      label =
        "{notebook.patch.files[index].new_path}: {progress.done()} of {progress.changed()} read"
      <button
        class="plain"
        tabindex="-1"
        aria-label={label}
        data-tip={label}
        style.flex-grow="{progress.changed()}"
        on.click={cursor.go_to_file(index)}
      >
        <span style.width="{100 * progress.done() / progress.changed()}%"></span>
      </button>
    }
  </div>
}
