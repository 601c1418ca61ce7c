// The form that respells a member through the whole book.
import ../roster
import ./dialogs { SpellingForm, TitledDialog }

pub view RespellingDialog() {
  offered = roster.offered else return

  <TitledDialog title="Respell a member" title_id="respelling" on.close={roster.close_form()}>
    <SpellingForm
      members={offered.members}
      hint="This doesn’t change approved minutes, or the name inside a wording, a note or a point."
      complaint={roster.complaint}
      on.save={roster.respell(value.name, value.typed)}
      on.cancel={roster.close_form()}
    />
  </TitledDialog>
}
