import icons { Icon }
import router
import widgets/dialog
import widgets/toasts
import ./rules/copies { Saved }
import ./shifts
import ./views/copies_notice { CopiesNotice }
import ./views/home { Home }
import ./views/log { SortingLog }
import ./views/report { Report }
import ./views/tray_list { Origin, TrayList, has_tray_list }
import ./views/weigh_back { WeighBack }

view Frame(children: view()) {
  <header class="bar">
    <a class="name" href="/"><Icon name={icons.gem}/>"Weigh-Back"</a>
    if router.query("shift") is not none { <a href="/">"All shifts"</a> }
  </header>
  <main class="stack">
    if shifts.cannot_save {
      <p class="alert danger" role="alert">
        "This browser isn't saving your work. Keep this tab open, use no other for this shift, and print the record at the end."
      </p>
    }
    children()
  </main>
  <dialog.ConfirmDialog/>
  <toasts.ToastList/>
}

// The shift's address is in the query, so the page needs no routing from whatever serves it. With
// `list`, it shows the shift's tray list.
view Page(shift: Text = "", list: Origin? = none) at "/" in Frame {
  <title>"Diamond Parcel Weigh-Back"</title>
  if shift.is_empty() {
    <Home/>
  } else if shifts.find(shift) is some(saved) {
    <ShiftScreen key={saved.id} saved={saved} list={list}/>
  } else if not shifts.is_loading {
    <p class="empty">
      if shifts.is_unreadable(shift) {
        "That shift is saved in this browser, but couldn't be read."
      } else {
        "That shift isn't saved in this browser."
      }
      <a href="/">"See all shifts"</a>
    </p>
  }
}

view ShiftScreen(saved: Saved, list: Origin?) {
  live address = saved.address()
  live has_other_copy = shifts.has_several_copies(saved.id)
  live open_list = if has_tray_list(saved.shift) { list } else { none }

  if @has_other_copy {
    <CopiesNotice shown={@address} addresses={shifts.addresses_of_copies(saved.id)}/>
  }
  if @open_list is some(origin) {
    <TrayList
      address={@address}
      shift={saved.shift}
      has_other_copy={@has_other_copy}
      origin={origin}
    />
  }
  match saved.shift.stage {
    // This stays behind the list, so that a tray that's half read needn't be begun again.
    :weighing | :handed_over | :counting(_) => {
      <div class="stack counting" hidden={@open_list is not none}>
        <WeighBack
          address={@address}
          shift={saved.shift}
          drill={saved.drill}
          is_showing={@open_list is none}
        />
      </div>
    }
    _ if @open_list is not none => {}
    :sorting => <SortingLog address={@address} shift={saved.shift}/>
    :closed(_) | :unsigned | :signed(_) => <Report
      address={@address}
      shift={saved.shift}
      has_other_copy={@has_other_copy}
    />
  }
}
