// The one dialog that's open. It's drawn by the frame, so it outlasts the row that opened it.
import widgets/dialog
import ../rules/details { CompanyId }
import ../rules/records { Content, RecordId }
import ../rules/sheet { Sheet }
import ./commands { SearchPalette }
import ./company_form { CompanyForm }
import ./files_dialog { FilesDialog }
import ./import_dialog { ImportDialog }
import ./merge_dialog { MergeDialog, PartnerPicker }
import ./move_dialog { MoveDialog }
import ./record_forms { RecordForm, Target }
import ./split_dialog { SplitDialog }

pub type Request =
  | new_company
  | edit_company(CompanyId)
  | record(Target, Content)
  | move(RecordId, Content)
  | find_partner(CompanyId)
  | merge(kept: CompanyId, absorbed: CompanyId)
  | split(leaving: CompanyId)
  | files
  | import_sheet(Sheet)
  | search

var request: Request? = none

// Whether anything has been typed or chosen in the open form.
pub var has_entries = false

pub fn open(take wanted: Request) { @request = wanted }

pub fn close() {
  @request = none
  @has_entries = false
}

// A form hears its own fields, so this is only for a button that fills them in.
pub fn note_entry() { @has_entries = true }

pub view OpenDialog() {
  wanted = @request else return

  match wanted {
    :new_company => <CompanyForm id={none}/>
    :edit_company(id) => <CompanyForm id={id}/>
    :record(target, content) => <RecordForm target={target} content={content}/>
    :move(id, content) => <MoveDialog id={id} content={content}/>
    :find_partner(id) => <PartnerPicker id={id}/>
    :merge(kept, absorbed) => <MergeDialog kept={kept} absorbed={absorbed}/>
    :split(leaving) => <SplitDialog leaving={leaving}/>
    :files => <FilesDialog/>
    :import_sheet(sheet) => <ImportDialog sheet={sheet}/>
    :search => <SearchPalette/>
  }
}

// A click outside doesn't close it, so a half-filled form isn't lost by accident.
pub view FormDialog(
  title: Str,
  submit: Str,
  can_submit: Bool,
  on.submit,
  children: view(),
  is_wide: Bool = false,
  // Whether the browser may refuse a field's value, such as an email that isn't one.
  is_checked: Bool = true,
  beside_buttons: view(),
) {
  <dialog.AlertDialog aria-label={title} class.wide-dialog={is_wide} on.close={close()}>
    <form
      novalidate={not is_checked}
      on.input={note_entry()}
      on.submit={if can_submit { on.submit() }}
    >
      <h2>{title}</h2>
      children()
      <footer>
        beside_buttons()
        <button type="button" on.click={close()}>"Cancel"</button>
        <button class="primary" disabled={not can_submit}>{submit}</button>
      </footer>
    </form>
  </dialog.AlertDialog>
}
