// The frame around the screens of one exercise.
import drafts
import icons
import router
import ../../src/account
import ../../src/docket
import ../../src/exercises
import ./layout { Brand, Layout, NavLink, UserLinks }

pub view ExerciseLayout(
  exercise_id: Text,
  children: view(),
) at "/exercises/{exercise_id}" in Layout {
  live name = await Server.account.my_name()
  live exercise = await Server.exercises.one(exercise_id)
  live queue = await Server.docket.queue(exercise_id)
  live section = router.segments().get(2) else ""

  task live { await Server.follow_changes() }

  <title>{@exercise.details.title}</title>
  <div class="shell side">
    <header>
      <Brand/>
      <p class="exercise-name wide-only">
        <a href="/">"← All exercises"</a>{@exercise.details.title}
      </p>
      <nav aria-label={@exercise.details.title}>
        <NavLink to="/exercises/{exercise_id}" icon={icons.house} is_current={@section == ""}>
          "Overview"
        </NavLink>
        <NavLink
          to="/exercises/{exercise_id}/terms"
          icon={icons.list_tree}
          is_current={@section == "terms"}
        >
          "Terms"
        </NavLink>
        <NavLink
          to="/exercises/{exercise_id}/inventions"
          icon={icons.scroll_text}
          is_current={@section == "inventions"}
        >
          "Inventions"
        </NavLink>
        if @exercise.may_see_rivals {
          <NavLink
            to="/exercises/{exercise_id}/rivals"
            icon={icons.target}
            is_current={@section == "rivals"}
          >
            "Rivals"
          </NavLink>
        }
        if not @exercise.may_manage {
          <NavLink
            to="/exercises/{exercise_id}/claims"
            icon={icons.pen_line}
            is_current={@section == "claims"}
          >
            "My claims"
          </NavLink>
        }
        <NavLink
          to="/exercises/{exercise_id}/docket"
          icon={icons.inbox}
          is_current={@section == "docket"}
        >
          "Docket"
          if @queue.size > 0 {
            <span class="count" title="Claims that you could examine">"{@queue.size}"</span>
          }
        </NavLink>
        if @exercise.may_manage {
          <NavLink
            to="/exercises/{exercise_id}/class"
            icon={icons.users}
            is_current={@section == "class"}
          >
            "Class"
          </NavLink>
        }
      </nav>
      <UserLinks name={@name}/>
    </header>
    <main class="flow">
      if @exercise.is_closed {
        <p class="alert">
          "This exercise is closed. You can read it, but its claims and rulings can't change."
        </p>
      }
      <drafts.UnsavedDrafts/>
      children()
    </main>
  </div>
}
