// Sends the pages' forms to the JSON routes, and keeps a running batch's page up to date.
const element = id => document.getElementById(id);

async function send(method, url, body) {
  const reply = await fetch(url, { method, body });
  const answer = reply.status === 204 ? {} : await reply.json();
  if (!reply.ok) throw new Error(answer.message);
  return answer;
}

// `action` returns the address to go to next.
function onSubmit(id, action) {
  element(id)?.addEventListener("submit", async event => {
    event.preventDefault();
    const button = event.submitter;
    button.disabled = true;
    try {
      location.href = await action(event.target, button);
    } catch (error) {
      element("problem").textContent = error.message;
    }
    button.disabled = false;
  });
}

onSubmit("sign-in", async (form, button) => {
  await send("POST", button.formAction, new URLSearchParams(new FormData(form)));
  return "/ui";
});

onSubmit("sign-out", async () => {
  await send("POST", "/logout");
  return "/";
});

onSubmit("upload", async form => {
  const [file] = form.elements.file.files;
  const query = new URLSearchParams({ mode: form.elements.mode.value, name: file.name });
  return `/ui/batches/${(await send("POST", `/batches?${query}`, file)).id}`;
});

onSubmit("delete", async form => {
  if (!confirm("Delete this batch and its results?")) return location.href;
  await send("DELETE", form.action);
  return "/ui";
});

const shownEntries = 20;

function entryRow(entry) {
  const row = document.createElement("tr");
  for (const name of ["entry", "call", "code", "status", "message"]) row.insertCell().textContent = entry[name];
  row.cells[1].className = entry.call_cut ? "call cut" : "call";
  row.cells[3].className = { ok: "good", skipped: "quiet" }[entry.status] ?? "bad";
  return row;
}

// Shows the counts and the latest entries. The server draws the page again once the batch has finished.
async function showProgress(batchUrl) {
  const batch = await send("GET", batchUrl);
  if (batch.stage === "finished") return location.reload();

  const after = Math.max(batch.done - shownEntries, 0);
  const { entries } = await send("GET", `${batchUrl}/entries?after=${after}&limit=${shownEntries}`);
  element("entries").replaceChildren(...entries.map(entryRow));
  for (const [name, count] of Object.entries(batch.tally)) element(name).textContent = count.toLocaleString("en");
  element("bar").value = batch.done;
}

const stopped = "Updates have stopped. Reload the page.";

// Events can come faster than the page is drawn, so one drawing waits and stands for all of them.
function follow(eventsUrl) {
  const events = new EventSource(eventsUrl);
  const isClosed = () => events.readyState === EventSource.CLOSED;
  const report = () => element("problem").textContent = stopped;
  // An update that ends after the events have closed is the last, so the message is still true.
  const withdraw = () => {
    if (!isClosed() && element("problem").textContent === stopped) element("problem").textContent = "";
  };
  let drawing = Promise.resolve();
  let isWaiting = false;

  events.addEventListener("error", () => isClosed() && report());
  events.addEventListener("changed", () => {
    if (isWaiting) return;
    isWaiting = true;
    drawing = drawing.then(() => {
      isWaiting = false;
      return showProgress(eventsUrl.replace(/\/events$/, "")).then(withdraw, report);
    });
  });
}

if (element("events")) follow(element("events").href);
