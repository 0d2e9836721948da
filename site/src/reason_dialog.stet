// Asks an engineer why they're returning a sheet or striking out a blockage.
import widgets/dialog
import ../../share/entry { Reason }

pub view ReasonDialog(title: Str, verb: Str, children: view(), on.give: Reason, on.close) {
  fn give(reason: Reason) {
    await on.give(reason)
    await on.close()
  }

  <dialog.Dialog aria-label={title} on.close={on.close()}>
    <h2>{title}</h2>
    <form on.submit={await give(form)}>
      children()
      <div><label>"Reason" <textarea name="reason" required autofocus></textarea></label></div>
      <footer>
        <button type="button" on.click={on.close()}>"Cancel"</button>
        <button class="danger">{verb}</button>
      </footer>
    </form>
  </dialog.Dialog>
}
