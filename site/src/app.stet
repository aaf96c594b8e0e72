// The page's frame. Each screen is in views/, and says there what its address is.
import calls { CallError }
import icons { Icon }
import router
import ./store
import ./views/companies

pub view Frame(children: view()) {
  live section = router.segments().first() else "companies"

  <div class="shell side">
    <header>
      <a class="brand" href="/"><Icon name={icons.book_user}/>"Customer Book"</a>
      <nav>
        <a href="/" aria-current={if @section == "companies" { "page" }}>
          <Icon name={icons.building_2}/>"Companies"
        </a>
      </nav>
      <div class="row muted">"Saved in this browser"</div>
    </header>
    children()
  </div>
}

view NotFound(_error: CallError) at else in Frame {
  <title>"Not found · Customer Book"</title>
  <main class="flow">
    <div class="empty"><h1>"There’s no such page"</h1><a href="/">"Go to the companies"</a></div>
  </main>
}
