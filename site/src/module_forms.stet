// The screens where a member submits a module, and changes one.
import drafts
import editing { Draft }
import router
import ../../share/design { Design }
import ../../share/ordering { Ends }
import ../../share/place { Place }
import ../../share/standard { usual_design }
import ../../share/subject { Module }
import ../../src/boards { Board }
import ../../src/modules
import ./addresses { sheet_address }
import ./board_parts { lineup_of }
import ./consequences { Consequences }
import ./design_fields { DesignFields }
import ./layout { MemberLayout }
import ./module_screen { NoSuchModule }
import ./place_picker { PlacePicker, offered_position }

view SubmitScreen(show_id: Text) at "/shows/{show_id}/submit" in MemberLayout {
  live board = await Server.boards.one(show_id)

  <title>"Submit a module"</title>
  <main class="flow">
    <hgroup>
      <h1>"Submit a module"</h1>
      <p>"For {@board.details.name}. West is on your left as you face the front."</p>
    </hgroup>
    if @board.refusal is some(reason) {
      <p class="alert">{reason}</p>
    } else {
      <SubmitForm key={show_id} board={@board}/>
    }
  </main>
}

// The place is part of the draft, so that it's kept with the measurements.
data Submission { at: Place, design: Design }

view SubmitForm(board: Board) {
  live lineup = lineup_of(board)
  var draft = Draft<Submission>.blank().preset((edit new) => {
    new.at.set(Place { west_id: board.sheets.last()?.module.id, east_id: none })
    new.design.set(usual_design("Unnamed"))
    new.design.name = Draft.blank()
  })

  live chosen = Place { west_id: @draft.at.west_id.value(), east_id: @draft.at.east_id.value() }
  live position = offered_position(board, @chosen)

  fn typed_ends() -> Ends? {
    Ends { west: try @draft.design.west.value(), east: try @draft.design.east.value() }
  }

  fn submit(submission: Submission) -> Text {
    await Server.modules.submit(board.id, submission.at, submission.design)
  }

  <form
    edits={edit @draft}
    key={board.id}
    on.submit={
      id = await submit(form)
      form.reset()
      router.push(sheet_address(board.id, id))
    }
  >
    <drafts.Autosave name="submission"/>
    <PlacePicker board={board} chosen={@chosen} ends={typed_ends()} on.pick={@draft.at.set(value)}/>
    <DesignFields
      draft={edit @draft.design}
      west_neighbor={@lineup.first_where(it => it.id == @chosen.west_id)}
      east_neighbor={@lineup.first_where(it => it.id == @chosen.east_id)}
    />
    if @position is some(at) {
      newcomer = Module { id: "", owner_id: "", design: usual_design("Unnamed") }
      <Consequences board={board} proposed={@lineup[..at] + [newcomer] + @lineup[at..]}/>
    }
    <footer>
      <button
        type="button"
        on.click={
          form.reset()
          router.push("/shows/{board.id}")
        }
      >
        "Cancel"
      </button>
      <button class="primary">"Submit for sign-off"</button>
    </footer>
  </form>
}

view EditScreen(show_id: Text, id: Text) at "/shows/{show_id}/modules/{id}/edit" in MemberLayout {
  live board = await Server.boards.one(show_id)

  <title>"Edit a module"</title>
  <main class="flow">
    match @board.sheets.find_where(it => it.module.id == id) {
      some(at) if @board.sheets[at].may_change => {
        <hgroup>
          <h1>"Edit {@board.sheets[at].module.design.name}"</h1>
          <p>"Only the signatures for what you change are canceled."</p>
        </hgroup>
        <EditForm board={@board} module={@board.sheets[at].module} at={at}/>
      }
      some(_) => <h1>
        {@board.refusal else "Only its owner can edit a module, and only until the show is over."}
      </h1>
      none => <NoSuchModule board={@board}/>
    }
    <drafts.UnsavedDrafts/>
  </main>
}

view EditForm(board: Board, module: Module, at: Int) {
  live lineup = lineup_of(board)
  var draft = Draft.of(module.design)

  fn leave() { router.push(sheet_address(board.id, module.id)) }

  <form
    edits={edit @draft}
    key={module.id}
    on.submit={
      await Server.modules.change(board.id, module.id, form)
      leave()
    }
  >
    <drafts.Autosave name="design"/>
    <DesignFields
      draft={edit @draft}
      west_neighbor={@lineup.get(at - 1)}
      east_neighbor={@lineup.get(at + 1)}
    />
    if @draft.value() is some(typed) {
      <Consequences
        board={board}
        proposed={@lineup.map(it => if it.id == module.id {
          Module { ..it, design: typed }
        } else {
          it
        })}
      />
    }
    <footer>
      <button
        type="button"
        on.click={
          form.reset()
          leave()
        }
      >
        "Cancel"
      </button>
      <button class="primary">"Save changes"</button>
    </footer>
  </form>
}
