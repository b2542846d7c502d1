// What's around every screen.
import icons { Icon }
import router
import widgets/dialog
import widgets/toasts
import widgets/tooltips
import ./forms/child_form { ChildDialog }
import ./forms/lesson_form { LessonDialog }
import ./forms/term_form { TermDialog }
import ./forms/topic_form { TopicDialog }
import ./parts/banners { Banners }

pub view Frame(children: view()) {
  <div class="shell">
    <header>
      <a class="brand" href="/">
        <img src="/tent.svg" alt=""/><span>"Circus School Daybook"</span>
      </a>
      <nav>
        <NavLink to="/" section="" icon={icons.ticket}>"Plan"</NavLink>
        <NavLink to="/lessons" section="lessons" icon={icons.notebook_pen}>"Lessons"</NavLink>
        <NavLink to="/gaps" section="gaps" icon={icons.puzzle}>"Gaps"</NavLink>
        <NavLink to="/topics" section="topics" icon={icons.waypoints}>"Topics"</NavLink>
        <NavLink to="/children" section="children" icon={icons.users}>"Children"</NavLink>
        <NavLink to="/reports" section="reports" icon={icons.mail}>"Reports"</NavLink>
      </nav>
      <div class="row">
        <a
          class="button ghost icon"
          href="/settings"
          aria-label="Term and backups"
          data-tip="Term and backups"
        >
          <Icon name={icons.settings}/>
        </a>
        <button class="log" on.click={lesson_form.start()}>
          <Icon name={icons.plus}/>"Log a lesson"
        </button>
      </div>
    </header>
    <main class="flow">
      <Banners/>
      children()
    </main>
    <LessonDialog/>
    <ChildDialog/>
    <TopicDialog/>
    <TermDialog/>
    <dialog.ConfirmDialog/>
    <toasts.ToastList/>
    <tooltips.Tooltips/>
  </div>
}

view NavLink(to: Href, section: Str, icon: icons.Drawing, children: view()) {
  live is_current = (router.segments().first() else "") == section

  <a href={to} aria-current={if @is_current { "page" }}>
    <Icon name={icon}/>children()
  </a>
}
