// The addresses of a module's screens, which module_screen.stet and module_forms.stet answer.
import ../../share/subject { Step }

pub fn sheet_address(show_id: Str, module_id: Str) -> Href {
  "/shows/{show_id}/modules/{module_id}"
}

// The step's card on that sheet, which has this fragment as its id.
pub fn step_address(show_id: Str, module_id: Str, step: Step) -> Href {
  "/shows/{show_id}/modules/{module_id}#step-{step.name}"
}

pub fn edit_address(show_id: Str, module_id: Str) -> Href {
  "/shows/{show_id}/modules/{module_id}/edit"
}
