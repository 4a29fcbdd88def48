// The frame round every screen.
import icons { Icon }
import router
import widgets/dialog
import widgets/menus
import widgets/toasts
import ../desk
import ../rules/people { Role }

pub view Shell(children: view()) {
  live with_supervisor = desk.cases.count(case => case.stage == :with_supervisor)

  <div class="shell side">
    <header>
      <a class="brand" href="/">
        <Icon name={icons.heart_handshake}/>
        <span>"Family Reunification Desk"</span>
      </a>
      <nav aria-label="Screens">
        <NavLink href="/" section="" icon={icons.lamp_desk}>"Desk"</NavLink>
        <NavLink href="/inquiries" section="inquiries" icon={icons.user_search}>
          "Inquiries"
        </NavLink>
        <NavLink href="/arrivals" section="arrivals" icon={icons.clipboard_list}>
          "Arrivals"
        </NavLink>
        <NavLink href="/families" section="families" icon={icons.users}>"Families"</NavLink>
        <NavLink href="/shelters" section="shelters" icon={icons.tent}>"Shelters"</NavLink>
        <NavLink href="/supervisor" section="supervisor" icon={icons.shield_check}>
          "Supervisor"
          if @with_supervisor > 0 {
            " " <span class="badge child waiting">"{@with_supervisor}"</span>
          }
        </NavLink>
      </nav>
      <div class="row staff">
        <RoleSwitch/>
        <PracticeMenu/>
      </div>
    </header>
    <main class="flow">
      if desk.is_unreadable {
        <p class="alert warning" role="alert">
          "The register that this browser saved can't be read, so these are the practice cases."
        </p>
      }
      children()
    </main>
  </div>
  <dialog.ConfirmDialog/>
  <toasts.ToastList/>
}

view NavLink(section: Str, icon: icons.Drawing, children: view(), ...a) {
  live current = router.segments().first() else ""

  <a aria-current={if @current == section { "page" }} ...>
    <Icon name={icon}/>
    children()
  </a>
}

view RoleSwitch() {
  <label class="role" class.supervising={desk.role == :supervisor}>
    <span class="wide-only">"Working as"</span>
    <select aria-label="Working as" value={desk.role} on.change={desk.work_as(value)}>
      for role in Role.all {
        <option value={role.name}>{role.label}</option>
      }
    </select>
  </label>
}

view PracticeMenu() {
  <menus.Menu aria-label="Start over" class="ghost icon">
    view label() { <Icon name={icons.rotate_ccw}/> }
    <menus.MenuItem on.click={start_over(true)}>"Restart the practice cases"</menus.MenuItem>
    <menus.MenuItem on.click={start_over(false)}>"Start with an empty register"</menus.MenuItem>
  </menus.Menu>
}

action start_over(with_practice_cases: Bool) {
  skip if running

  detail = "Every arrival, inquiry and consent in this browser will be erased."
  if not await dialog.confirm(
    "Start over?",
    detail: detail,
    accept: "Erase and start over",
    is_destructive: true,
  ) {
    return
  }

  if with_practice_cases { desk.restart_practice() } else { desk.clear() }
  router.push("/")
}
