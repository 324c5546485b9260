// The story is saved soon after each change. At Ctrl-S and on the way out, it's exported too.
import extra/term_ui as ui
import ./app { App }
import ./folder

const autosave_interval = 1s

// The writer carries on after a failed save, which is shown and tried again.
pub fn handle(story_folder: Path, edit state: App) {
  if state.is_unsaved() and ui.every("autosave", autosave_interval) {
    save(story_folder, edit state)
  }

  if ui.is_pressed(:char('s'), mods: :ctrl) { save_and_export(story_folder, edit state) }

  if ui.is_pressed(:char('q'), mods: :ctrl) or ui.is_pressed(:char('c'), mods: :ctrl) {
    was_warned = state.save_problem is not none
    save(story_folder, edit state)
    if state.save_problem is none or was_warned { ui.quit() }
  }
}

fn save_and_export(story_folder: Path, edit state: App) {
  // The writer is only told "Saved" if the story has just been written.
  claim before App.announce(_, _) { folder.save returned _ }

  state.prepare_to_save()
  save(story_folder, edit state)
  if state.save_problem is not none { return }
  export(story_folder, state) catch e {
    state.announce("Saved, but not exported: {e}")
    return
  }

  state.announce("Saved. The story's folder has article.txt and fact-check.html.")
}

fn save(story_folder: Path, edit state: App) {
  // Work only counts as saved once it has been written, and until then the writer is told.
  claim if state.saved_revision != (old state).saved_revision { folder.save returned _ }
  claim if state.is_unsaved() { state.save_problem is not none }
  claim before folder.save(_, saved, _) {
    identical(saved.article, (old state).editor.article)
      and identical(saved.transcripts, (old state).editor.transcripts)
  }

  if not state.is_unsaved() { return }
  folder.save(story_folder, state.story(), edit state.own_story) catch e {
    state.save_problem = "Not saved: {e}. Ctrl-Q will quit anyway, and print the article."
    return
  }

  (state.saved_revision, state.save_problem) = (state.editor.revision, none)
}

fn export(story_folder: Path, state: App) {
  folder.export(
    story_folder, state.title, state.editor.article, state.listed.value, state.own_story,
  )
}

// Runs however the editor ended. Work that can't be saved is printed, so that it can be copied.
pub fn finish(story_folder: Path, edit state: App) {
  claim if succeeds and state.is_unsaved() { folder.save returned _ }
  claim if succeeds { folder.save returned _ or folder.has_own_story returned true }

  state.editor.finish_typing()
  if state.is_unsaved() or not folder.has_own_story(story_folder, state.own_story) {
    folder.save(story_folder, state.story(), edit state.own_story) catch e {
      Console.print(state.editor.article.printed())
      fail folder.Failure { message: "can't save the article, so it's printed above: {e}" }
    }
  }

  export(story_folder, state) catch e {
    fail folder.Failure { message: "the story is saved, but wasn't exported: {e}" }
  }
}
