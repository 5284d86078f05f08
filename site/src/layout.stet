// The frame round every screen.
import icons { Icon }
import router
import widgets/tooltips

pub view Layout(children: view()) {
  <div class="shell">
    <header>
      <a class="brand" href="/"><Icon name={icons.flame_kindling}/>"Firewood Book"</a>
      <nav>
        <NavLink to="/piles" section="piles" icon={icons.layers}>"Woodpiles"</NavLink>
      </nav>
    </header>
    <main class="flow">children()</main>
  </div>
  <tooltips.Tooltips/>
}

view NavLink(to: Href, section: Str, icon: icons.Drawing, children: view()) {
  <a href={to} aria-current={if (router.segments().first() else "") == section { "page" }}>
    <Icon name={icon}/>
    children()
  </a>
}
