// The first screen, where a shift is started or picked up again.
import icons { Icon }
import locale
import ../rules/practice { Drill }
import ../rules/routine { Step }
import ../rules/shift { Stage }
import ../rules/weighing { Scale, Weighing }
import ../shifts
import ./fields { Problem, ScaleField, form_state }
import ./scene { Props, Scene }
import ./status_badge { StatusBadge }
import ./tray_list { TrayListLink }

table unfinished(stage: Stage) -> Str? {
  :sorting or :weighing     => "still open"
  :handed_over              => "waiting for a supervisor"
  :counting(_) or :unsigned => "with a supervisor, and isn't signed yet"
  :closed(_) or :signed(_)  => none
}

pub view Home() {
  for saved in shifts.newest_first if saved.drill is none key saved.address() {
    state = unfinished(saved.shift.stage) else continue
    <div class="card row">
      <strong>"{saved.shift.sorter}'s shift is {state}."</strong>
      <a class="button primary end" href="?shift={saved.address()}">"Continue"</a>
    </div>
  }
  <section class="hero">
    <div class="stack">
      <p class="eyebrow">"Diamond parcel weigh-back"</p>
      <h1>"Account for every stone before you leave the bench."</h1>
      <p class="lead">
        "Log each split as you sort. At the end of the shift, follow the prompts to zero, weigh, count and seal each tray. If anything disagrees, you recheck only the branch that it's in."
      </p>
    </div>
    <RoutineInPictures/>
  </section>
  <div class="columns"><StartForm/><Drills/></div>
  if shifts.unreadable_count > 0 {
    <p class="alert warning">
      "{shifts.unreadable_count.with_noun("saved shift", "saved shifts")} couldn't be read."
    </p>
  }
  if not shifts.newest_first.is_empty() { <SavedShifts/> }
}

const sample = Props {
  contents: Weighing { stones: 13, weight: 6.42, scale: :hundredths },
  seal: "7301",
}

const pictures: [(Str, Step)] = [
  ("Zero", :zero),
  ("Weigh", :weigh),
  ("Count", :count(6.42)),
  ("Seal", :seal(sample.contents)),
]

view RoutineInPictures() {
  <ol class="pictures">
    for at, (title, step) in pictures key at {
      <li>
        <span class="eyebrow">"{at + 1} · {title}"</span>
        <Scene step={step} color={:cape} props={sample}/>
      </li>
    }
  </ol>
}

view StartForm() {
  var sorter = ""
  var scale = Scale.hundredths
  live form = form_state()

  fn start() {
    if @sorter.is_blank() {
      @form.refuse("Enter your name, which goes on the record.")
    } else {
      shifts.start(@sorter.trim(), @scale)
    }
  }

  <form class="card" on.submit={start()}>
    <h2>"Start a shift"</h2>
    <label>"Sorter" <input autocomplete="name" value={edit @sorter}/></label>
    <ScaleField label="Your bench scale reads to" scale={edit @scale}/>
    <Problem message={@form.problem}/>
    <button class="primary">"Start the shift"</button>
  </form>
}

view Drills() {
  <section class="card stack">
    <h2>"No diamonds to hand? Practice."</h2>
    <div class="drills">
      for drill in Drill.all {
        <button class="plain" aria-label={drill.title} on.click={shifts.start_practice(drill)}>
          <span><strong>{drill.title}</strong><small class="muted">{drill.hint}</small></span>
          <Icon name={icons.arrow_right}/>
        </button>
      }
    </div>
  </section>
}

view SavedShifts() {
  <section class="card stack">
    <h2>"Shifts in this browser"</h2>
    <ul class="list">
      for saved in shifts.newest_first key saved.address() {
        references = saved.shift.sortings().map(sorting => sorting.reference)
        <li>
          <div>
            <a href="?shift={saved.address()}">
              "{saved.shift.sorter}, {locale.date_time(saved.shift.started)}"
            </a>
            <small>
              if references.is_empty() { "No parcels" } else { {references.join(", ")} }
            </small>
          </div>
          <TrayListLink address={saved.address()} shift={saved.shift} origin={:home}/>
          if shifts.can_discard(saved.id) {
            <button class="ghost small" on.click={shifts.ask_to_discard(saved.id)}>
              "Discard"
            </button>
          }
          <StatusBadge
            stage={saved.shift.stage}
            has_other_copy={shifts.has_several_copies(saved.id)}
          />
        </li>
      }
    </ul>
  </section>
}
