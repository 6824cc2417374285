// What follows once a newly filed portrait is saved: the good news, and the end of any tries that
// it replaces.
import widgets/toasts
import ../rules/entry { Entry }
import ../rules/replacing { replaced_by }
import ./records
import ./saving

internal action announce_and_replace(id: Text) {
  overlap if running

  // There's no good news of a portrait until the browser has found it in storage.
  claim before toasts.show(_, kind) {
    kind == :error or Storage.get_file(key: "portraits/{id}") returned :found(_)
  }

  // Nor does it replace any until then, and those that go are the ones that the rule gave for it.
  claim before saving.remove(gone) {
    Storage.get_file(key: "portraits/{id}") returned :found(_)
      and any replaced_by(filed, _, notebook) returned replaced {
        identical(notebook.get(id), some(filed)) and replaced.has(gone)
      }
  }

  // What's filed or put back while this one is being saved isn't its to replace.
  await records.wait_until_loaded()
  earlier = records.entries.keys()

  if not await saving.confirm_portrait(id) { return }
  entry = records.entries.get(id) else return
  replaced = replaced_by(entry, earlier, records.entries)
  toasts.show(good_news(entry, replaced.size), kind: :success)
  for old_id in replaced { saving.remove(old_id) }
}

fn good_news(entry: Entry, replaced_count: Int) -> Text {
  news = "{entry.name} is in your notebook, {entry.percent_sharp}% sharp."
  if replaced_count == 0 { return news }
  "{news} It replaces {replaced_count.with_noun("unfinished portrait", "unfinished portraits")}."
}
