// The frame round every screen.
import icons { Icon }
import router
import widgets/dialog
import widgets/toasts
import widgets/tooltips

import ./screens/backup { BookNotices }
import ./state

pub view Layout(children: view()) {
  <div class="shell">
    <header>
      <a class="brand" href="/"><Icon name={icons.flame_kindling}/>"Firewood Book"</a>
      <nav>
        <NavLink to="/" section="" icon={icons.house}>"Overview"</NavLink>
        <NavLink to="/piles" section="piles" icon={icons.layers}>"Woodpiles"</NavLink>
        <NavLink to="/visits" section="visits" icon={icons.calendar_days}>"Visits"</NavLink>
        <NavLink to="/stoves" section="stoves" icon={icons.flame}>"Stoves"</NavLink>
        <NavLink to="/settings" section="settings" icon={icons.sliders_horizontal}>
          "Settings"
        </NavLink>
      </nav>
      <div class="row tools">
        <button
          class="ghost icon"
          aria-label="Undo"
          data-tip="Undo"
          disabled={not state.history.can_undo()}
          on.click={state.step_back()}
        >
          <Icon name={icons.undo_2}/>
        </button>
        <button
          class="ghost icon"
          aria-label="Redo"
          data-tip="Redo"
          disabled={not state.history.can_redo()}
          on.click={state.step_forward()}
        >
          <Icon name={icons.redo_2}/>
        </button>
      </div>
    </header>
    <main class="flow">
      <BookNotices/>
      children()
    </main>
  </div>
  <dialog.ConfirmDialog/>
  <toasts.ToastList/>
  <tooltips.Tooltips/>
}

view NavLink(to: Href, section: Str, icon: icons.Drawing, children: view()) {
  <a href={to} aria-current={if (router.segments().first() else "") == section { "page" }}>
    <Icon name={icon}/>
    children()
  </a>
}
