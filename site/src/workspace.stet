// The three columns: the editor's work, a report on it, and the phone.
import widgets/tabs
import ./arrange { Arrange }
import ./copying { Copying }
import ./desk { Stage }
import ./dock { Dock }
import ./facts { Facts, Length }
import ./findings { Findings }
import ./marks { FoldButtons }
import ./preview { Preview }
import ./tree { Tree }

pub view Workspace() {
  <main class="workspace">
    <section class="work">
      <header>
        <tabs.Tabs
          id="stages"
          aria-label="Stages"
          items={Stage.all}
          selected={desk.stage}
          on.select={desk.show_stage(value)}
        >
          view label(stage) { {stage.title} }
        </tabs.Tabs>
        <FoldButtons/>
      </header>
      <tabs.Panel id="stages" class="stage">
        match desk.stage {
          :outline => {
            <Tree/>
            <Dock/>
          }
          :arrange => <Arrange key={desk.current.reading.source}/>
          :copying => <Copying/>
        }
      </tabs.Panel>
    </section>
    <div class="report"><Length/><Facts/><Findings/></div>
    <Preview/>
  </main>
}
