// What the dialogs for correcting and respelling have in common.
import widgets/dialog

pub view TitledDialog(title: Str, title_id: HtmlName, on.close, children: view()) {
  <dialog.Dialog aria-labelledby={title_id} on.close={on.close()}>
    <h2 id={title_id}>{title}</h2>
    children()
  </dialog.Dialog>
}

// `complaint` is why the form couldn't be saved.
pub view DialogForm(complaint: Text?, on.submit, on.cancel, children: view()) {
  <form on.submit={on.submit()}>
    children()
    if complaint is some(reason) { <p class="alert danger" role="alert">{reason}</p> }
    <footer>
      <button type="button" on.click={on.cancel()}>"Cancel"</button>
      <button class="primary">"Save"</button>
    </footer>
  </form>
}

pub data Spelling { name: Text, typed: Text }

pub view SpellingForm(
  members: List<Text>,
  hint: Str,
  complaint: Text?,
  on.save: Spelling,
  on.cancel,
) {
  var chosen = 0
  var typed = members[0]

  fn choose(index: Int) { (@chosen, @typed) = (index, members[index]) }

  <DialogForm
    complaint={complaint}
    on.submit={on.save(Spelling { name: members[@chosen], typed: @typed })}
    on.cancel={on.cancel()}
  >
    <label>
      "Member"
      <select autofocus value={@chosen} on.change={choose(value)}>
        for index, name in members key index { <option value={index}>{name}</option> }
      </select>
    </label>
    <label>"Spelling" <input value={edit @typed}/></label>
    <small class="muted">{hint}</small>
  </DialogForm>
}
