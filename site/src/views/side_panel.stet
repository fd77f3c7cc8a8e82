// The panel beside the stage.
import widgets/tabs
import ../state/comparing
import ../state/panel { Tab }
import ./changes { Changes }
import ./clip_settings { ClipSettings }
import ./result { Result }
import ./row_story { RowStory }

pub view SidePanel() {
  <aside class="side-panel">
    <tabs.Tabs
      id="details"
      aria-label="Details"
      items={Tab.all}
      selected={panel.tab}
      on.select={panel.open(value)}
    >
      view label(tab) { {tab.label} }
    </tabs.Tabs>
    <tabs.Panel id="details">
      match panel.tab {
        :result => if comparing.difference is some(difference) {
          <Changes difference={difference}/>
        } else {
          <Result/>
        }
        :clip => <ClipSettings/>
        :row => <RowStory/>
      }
    </tabs.Panel>
  </aside>
}
