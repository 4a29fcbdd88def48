import widgets/dialog { AlertDialog }

// A form in a dialog. A stray click outside doesn't close it, since that would lose the typing.
pub view FormDialog(
  title: Str,
  accept: Str,
  problem: Text? = none,
  on.accept,
  on.close,
  children: view(),
  ...AlertDialog,
) {
  <AlertDialog aria-label={title} on.close={on.close()} ...>
    <form on.submit={on.accept()}>
      <h2>{title}</h2>
      children()
      if problem is some(message) { <p class="alert danger" role="alert">{message}</p> }
      <footer>
        <button type="button" on.click={on.close()}>"Cancel"</button>
        <button class="primary">{accept}</button>
      </footer>
    </form>
  </AlertDialog>
}
