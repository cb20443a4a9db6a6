// The map, beside the page that the editor is standing on.
import ../navigation
import ../scene
import ../workspace
import ./depth_map { DeadEndKey, DepthMap, LineKey }
import ./page_panel { PagePanel }
import ./summary { Summary }

pub view Explore() {
  <Summary/>
  <div class="with-panel">
    <DepthMap
      scene={scene.standing_on(workspace.today, navigation.address)}
      verb="Stand on"
      on.pick={navigation.stand_on(value)}
    >
      <strong>"Click a page to stand on it"</strong>
      <LineKey label="Shortest route" stroke={:route}/>
      <LineKey label="Link in" stroke={:incoming}/>
      <LineKey label="Link out" stroke={:outgoing}/>
      <LineKey label="In a menu" stroke={:branch} placement={:menu}/>
      <DeadEndKey/>
    </DepthMap>
    <PagePanel address={navigation.address} key={navigation.address}/>
  </div>
}
