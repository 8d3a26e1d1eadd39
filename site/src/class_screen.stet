// The instructor's table of students.
import browser { File }
import csv
import icons { Icon }
import extra/data_table { DataTable }
import widgets/dialog
import ../../src/exercises { ShownExercise }
import ../../src/management
import ../../src/progress { Progress }
import ./exercise_layout { ExerciseLayout }

fn figure(field: Str, label: Str) -> data_table.Column {
  data_table.column(field, label, numeric: true, searchable: false)
}

fn progress_columns(students: [Progress]) -> List<data_table.Column> {
  has_rivals = students.any(it => it.rivals_caught is not none)
  all: List<data_table.Column> = [
    data_table.column("name", "Student"),
    data_table.column("email", "Email"),
    figure("allowed", "Allowed"),
    figure("rejected", "Rejected"),
    figure("waiting", "Waiting"),
    figure("rivals_caught", "Rivals caught"),
    figure("amendments", "Amendments"),
    figure("rulings", "Rulings made"),
    figure("rulings_against_chart", "Against the chart"),
  ]

  all.filter(it => has_rivals or it.field != "rivals_caught")
}

view ClassScreen(exercise_id: Text) at "/exercises/{exercise_id}/class" in ExerciseLayout {
  live exercise = await Server.exercises.one(exercise_id)
  live students = await Server.progress.of_class(exercise_id)
  live figures = progress_columns(@students)
  live columns = @figures + [data_table.actions_column("Remove")]
  live table = data_table.table(@students, it => it.student_id, @columns, default_sort: "name")
  var leaving: Progress? = none

  fn download() {
    var sheet = csv.Writer.for_people(',', [:words])
    sheet.write_row(@figures.map(it => copy it.label))
    for student in @students.sorted_by(it => it.name.lower_ascii()) {
      sheet.write_row(@table.cell_texts(student, @figures))
    }

    // Excel needs the mark at the start to read UTF-8.
    Files.download(File(["\u{feff}{sheet.take_text()}"], "progress.csv"))
  }

  <title>"Class"</title>
  <header>
    <hgroup>
      <h1>"Class"</h1>
      <p>"Each student's claims as they stand, and all that they've done as an examiner."</p>
    </hgroup>
    if not @students.is_empty() {
      <button on.click={download()}><Icon name={icons.download}/>"Download as CSV"</button>
    }
  </header>
  <DataTable
    table={@table}
    label="Students"
    class="students"
    empty="Nobody has joined yet. The code is on the overview."
  >
    view cell(student, field) {
      match field {
        "actions" => <RemoveButton student={student} on.press={@leaving = student}/>
        else => "{@table.cell_text(student, field)}"
      }
    }
  </DataTable>
  if @leaving is some(student) {
    <RemoveDialog exercise={@exercise} student={student} on.close={@leaving = none}/>
  }
}

view RemoveButton(student: Progress, on.press) {
  <button
    class="ghost icon small"
    aria-label="Remove {student.name}"
    title="Remove"
    on.click={on.press()}
  >
    <Icon name={icons.user_minus}/>
  </button>
}

// It gives the address too, since two students may have the same name.
view RemoveDialog(exercise: ShownExercise, student: Progress, on.close) {
  var reopens_rulings = false

  action remove() {
    skip if running

    await Server.management.remove_student(
      exercise.id,
      student.student_id,
      reopens_rulings: @reopens_rulings,
    )
    await on.close()
  }

  <dialog.AlertDialog aria-label="Remove a student" on.close={on.close()}>
    <form data-never-store="" on.submit={remove()}>
      <hgroup><h2>"Remove {student.name}?"</h2><p class="written">{student.email}</p></hgroup>
      <p>
        "Their claims will be hidden, and the exercise will get a new code. Give them that to let them back in."
      </p>
      if exercise.may_teach {
        <label>
          <input type="checkbox" aria-label="Reopen their rulings" checked={edit @reopens_rulings}/>
          "Reopen their rulings"
          <small>
            "Each claim on which their ruling still stands will wait for another examiner."
          </small>
        </label>
      }
      <footer>
        <button type="button" autofocus on.click={on.close()}>"Cancel"</button>
        <button class="danger">"Remove them"</button>
      </footer>
    </form>
  </dialog.AlertDialog>
}
