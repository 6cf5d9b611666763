// Where staff upload the order system's export, read its preview and confirm it.
import calls
import icons { Icon }
import router
import uploads
import widgets/toasts
import ../../share/import_limits { max_rows }
import ../../share/return_reasons { ReturnReason }
import ../../src/imports { Preview }
import ../../src/models
import ./import_preview { Counted, IgnoredColumns, Remarks }
import ./layout { Shell }

const example = """
  order,name,email,model,delivered_on,return_asked_on,return_reason
  1001,Ann Lee,ann@example.com,Cloud,2027-02-22,,
  1002,"Ray, Bo",bo@example.com,Cloud,2027-01-10,2027-02-05,Too firm
  """

type Step =
  | choosing
  | refused(file_name: Text, why: Text)
  | previewed(file: File, file_name: Text, shown: Preview, is_second_try: Bool)

view ImportScreen() at "/deliveries/import" in Shell {
  live listed = await Server.models.list()
  var step = Step.choosing

  action preview(chosen: File, is_second_try: Bool) {
    restart if running

    @step = :choosing
    file_name = Files.name(chosen)
    {
      file = await copy_of(chosen)
      shown = await Server.imports.preview(file)
      @step = :previewed(file, file_name, shown, is_second_try)
    } catch e {
      @step = :refused(file_name, e.message)
    }
  }

  action confirm(file: File, shown: Preview) {
    skip if running

    await Server.imports.confirm(file, shown.fingerprint) catch e {
      if e.code != "stale_preview" { fail e }
      return preview(file, true)
    }

    toasts.show("The file has been imported.", kind: :success)
    router.push("/deliveries/imports")
  }

  fn choose(files: [File]) {
    [file] = files else {
      toasts.show("Import one file at a time.", kind: :error)
      return
    }

    if not confirm.running { preview(file, false) }
  }

  <title>"Import a file"</title>
  <hgroup>
    <h1>"Import a file"</h1>
    <p>
      "Upload the order system's export. Nothing is saved until you've seen a preview and confirmed it."
    </p>
  </hgroup>
  <uploads.DropZone class="empty" on.files={choose(value)}>
    <uploads.FileButton
      accept=".csv,text/csv"
      multiple={false}
      disabled={confirm.running}
      on.files={choose(value)}
    >
      <Icon name={icons.upload}/>"Choose a file"
    </uploads.FileButton>
    <small role="status">
      if preview.running { "Reading the file…" } else { "or drop one here" }
    </small>
  </uploads.DropZone>
  match @step {
    :choosing => {}
    :refused(file_name, why) => <p class="alert danger" role="alert">"{file_name}: {why}"</p>
    :previewed(file, file_name, shown, is_second_try) => <section class="stack preview">
      <h2>"Preview of {file_name}"</h2>
      if is_second_try {
        <p class="alert warning" role="alert">
          "Something changed after your preview, so nothing was imported. This one is up to date."
        </p>
      }
      <Counted counts={shown.counts}/>
      <IgnoredColumns names={shown.ignored_columns}/>
      <Remarks remarks={shown.remarks}/>
      if shown.obstacle is some(why) {
        <p class="alert obstacle" class.danger={shown.counts.lost_returns > 0}>{why}</p>
      }
      <div class="row">
        <button
          class="primary"
          disabled={shown.obstacle is not none or confirm.running}
          on.click={confirm(file, shown)}
        >
          "Import"
          if shown.counts.problems > 0 {
            ", leaving out {shown.counts.problems.with_noun("row", "rows")}"
          }
        </button>
      </div>
    </section>
  }
  <Format models={@listed.map(model => copy model.name)}/>
}

// The file is sent again to confirm it, and by then the one on the disk may have been edited.
fn copy_of(file: File) -> File {
  import_limits.check_size(Files.size(file))
  bytes = await Files.read_bytes(file)
    else fail calls.invalid("That file can't be opened. Choose it again.")
  Files.from_bytes(Files.name(file), "text/csv", bytes)
}

view Format(models: List<Text>) {
  <section class="stack">
    <h2>"What the file needs"</h2>
    <pre tabindex="0">{example}</pre>
    <ul>
      <li>
        "Save it as comma-separated UTF-8, with up to {max_rows.with_commas()} rows below its header, and 5 MB."
      </li>
      <li>
        "The columns can be in any order, and others are ignored. Only return_reason may be left out. In a row with no return, leave return_asked_on empty."
      </li>
      <li>
        "Write dates as 2027-02-22. A return's date is the day that the customer asked for it."
      </li>
      <li>
        "Give a model by its name: {if models.is_empty() { "add one under Models first" } else { models.join(", ") }}."
      </li>
      <li>
        "The reasons are {ReturnReason.all.map(it => it.label).join(", ")}. Any other, or none, is recorded as the last."
      </li>
      <li>
        "The file can repeat earlier orders. What's saved for those stays, and only a new return is added."
      </li>
    </ul>
  </section>
}
