// The page's frame. The rules are in rules/, the drawing is in scene/ and the rest is in panels/.
import extra/zoomable { Zoomable }
import widgets/tabs
import widgets/toasts
import ./design
import ./panels/assumptions { Assumptions }
import ./panels/field_form { FieldForm }
import ./panels/fold { Fold }
import ./panels/register { Register }
import ./panels/shed_form { ShedForm }
import ./panels/sheet { Sheet }
import ./panels/suggestions { Suggestions }
import ./panels/tallies { Tallies }
import ./panels/timeline { Timeline }
import ./panels/toolbar { LinkNotice, Toolbar }
import ./panels/transport { Transport }
import ./panels/verdict { Verdict }
import ./panels/year_form { YearForm }
import ./playback
import ./scene/scene { Scene }
import ./words { headline }

table Form | label: Str {
  shed     | "The shed"
  field    | "The field"
}

view Page() {
  <header class="masthead">
    <hgroup>
      <h1>"Shower Block"</h1>
      <p>"Five pitches, one thin pipe and a modest cable. Will the hot water last?"</p>
    </hgroup>
    <Toolbar/>
    <LinkNotice/>
  </header>
  <main class="workbench">
    <Forms/>
    <div class="results">
      <section class="panel stage" aria-label="The morning">
        <Verdict/>
        <Picture/>
        <Transport/>
        <Timeline/>
      </section>
      <Suggestions/>
      <YearForm/>
      <Tallies/>
      <Sheet/>
      <Fold name="register" title="Each camper's morning"><Register/></Fold>
      <Fold name="assumptions" title="How it's worked out"><Assumptions/></Fold>
    </div>
  </main>
  <toasts.ToastList/>
}

// On a phone the verdict scrolls away as she chooses, so the picture carries its gist.
view Picture() {
  <div class="picture" class.is-paused={not playback.is_playing}>
    <Zoomable label="The shed"><Scene now={playback.now}/></Zoomable>
    <p class="gist" aria-hidden="true">{headline(design.verdict)}</p>
  </div>
}

view Forms() {
  var shown = Form.shed

  <section class="forms" aria-label="Choices">
    <tabs.Tabs
      id="forms"
      aria-label="Choices"
      items={Form.all}
      selected={@shown}
      on.select={@shown = value}
    >
      view label(form) { {form.label} }
    </tabs.Tabs>
    <tabs.Panel id="forms" class="form">
      match @shown {
        :shed => <ShedForm/>
        :field => <FieldForm/>
      }
    </tabs.Panel>
  </section>
}
