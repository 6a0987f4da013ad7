// What the pointer does on the sand.
import icons { Icon }
import ../state/hand { Tool }

pub view Tools() {
  <div class="pills tools" role="group" aria-label="Tools">
    for tool in Tool.all {
      <button aria-pressed={hand.tool == tool} on.click={hand.set_tool(tool)}>
        match tool {
          :move => <Icon name={icons.hand}/>
          :paint => <Icon name={icons.paintbrush}/>
          :erase => <Icon name={icons.eraser}/>
          :ask => <Icon name={icons.vote}/>
        }
        {tool.label}
      </button>
    }
  </div>
}
