// What a sorter or a supervisor does on the built page, through DevTools commands.

// This runs in the page. It waits for the control with this label, and clicks it or types in it.
async function use(label, action, typed) {
  const nameOf = it => it.ariaLabel ?? (it.labels?.[0] ?? it).innerText.trim().split("\n")[0];
  const find = () => [...document.querySelectorAll("button, input, select, textarea")]
    .find(it => it.checkVisibility() && nameOf(it) == label);
  for (let tries = 0; !find(); tries++) {
    if (tries == 3000) throw new Error(`Nothing matches "${label}": ${document.body.innerText}`);
    await new Promise(done => setTimeout(done, 10));
  }

  const control = find();
  if (action == "click" && !control.checked) control.click();
  if (action == "type") {
    control.value = [...control.options ?? []].find(it => it.text == typed)?.value ?? typed;
    for (const name of ["input", "change"]) {
      control.dispatchEvent(new Event(name, { bubbles: true }));
    }
  }

  await new Promise(done => setTimeout(done));
}

export function steps(send, address) {
  async function run(...values) {
    const expression = `(${use})(...${JSON.stringify(values)})`;
    const { exceptionDetails } = await send("Runtime.evaluate", { expression, awaitPromise: true });
    if (exceptionDetails) throw new Error(exceptionDetails.exception.description);
  }

  const click = label => run(label, "click");
  const type = (label, typed) => run(label, "type", String(typed));
  return {
    click,
    type,
    waitFor: label => run(label, "wait"),

    async start(sorter) {
      await send("Page.navigate", { url: address });
      await type("Sorter", sorter);
      await click("Start the shift");
    },

    async addParcel(reference, { stones, carats }) {
      await click("Add a parcel");
      await type("Reference", reference);
      await type("Stones", stones);
      await type("Carats", carats);
      await click("Add parcel");
    },

    async sort(letter, filled) {
      await click(`Split or regroup ${letter}`);
      for (const source of filled[0].from) await click(`Tip out ${source}`);
      if (filled.length == 1) await click(`Remove ${filled[0].code}`);
      for (const [at, { code, color, size, stones, carats, isLogged }] of filled.entries()) {
        if (at >= 2) await click("Another tray");
        await type(`Color of ${code}`, color);
        await type(`Size of ${code}`, size);
        if (!isLogged) continue;
        await type(`Stones in ${code}`, stones);
        await type(`Carats in ${code}`, carats);
      }

      await click("Log it");
    },

    async handOver(supervisor) {
      for (const button of ["Stop for a supervisor", "Stop"]) await click(button);
      await type("Supervisor's name", supervisor);
      await click("Begin the blind count");
    },

    async correctSlipAndSign(stones, note) {
      await click("Correct a figure");
      await type("Logged tray", "A (the slip)");
      await type("Stones", stones);
      await type("Reason", note);
      for (const button of ["Save", "Sign"]) await click(button);
      await type("Note (optional)", note);
      await click("Sign the record");
    },

    async readTray({ stones, carats }, seal) {
      for (const [question, typed, button] of [
        ["The empty scale shows", 0, "Next: weigh"],
        ["The stones weigh", carats, "Next: count"],
        ["Stones counted", stones, "Next: seal"],
        ["Seal number", seal, "Seal and record"],
      ]) {
        await type(question, typed);
        await click(button);
      }
    },
  };
}
