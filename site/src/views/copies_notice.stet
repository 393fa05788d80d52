// Heads every screen of a shift that has more than one copy, and its printed record.
pub view CopiesNotice(shown: Str, addresses: [Text]) {
  <section class="alert danger copies" role="alert">
    <p>
      <strong>"There's another copy of this shift, and a supervisor must compare them."</strong>
      " Two tabs recorded different things, so all of it was kept."
    </p>
    <p class="row">
      for at, address in addresses key at {
        if address == shown {
          <span>"This is copy {at + 1} of {addresses.size}."</span>
        } else {
          <a href="?shift={address}">"Open copy {at + 1}"</a>
        }
      }
    </p>
  </section>
}
