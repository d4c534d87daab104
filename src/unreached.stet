// The scenes and the choices that no route gets to.
import json { Json }
import ./draft { Draft }
import ./outline { Outline }

pub data ShutChoice { id: Int, scene: Text }
pub ShutChoice is Json

// These are the choices that never open, among the story's first `count`, in its order.
pub spec fn are_never_open(listed: [ShutChoice], story: Draft, count: Int) -> Bool {
  shut = range_list(0, count).filter(choice => story.never_opens(choice))
  listed.size == shut.size and every at in 0..shut.size {
    story.choices.get(shut[at]) is some(choice)
      and listed[at].id == choice.id
      and listed[at].scene == choice.scene
  }
}

pub fn unreachable_scenes(story: Outline) -> List<Text> {
  claim result == story.draft.scenes.filter(scene => not story.draft.can_reach(scene))

  is_reachable = story.plot.reachable()
  prove every scene in story.scenes.list {
    is_reachable[story.scenes.number(scene)] == story.draft.can_reach(scene)
  } by {
    outline.reaches_the_same_scenes(story, scene)
  }

  story.scenes.list.filter(scene => not is_reachable[story.scenes.number_of(scene)])
}

pub fn never_open(story: Outline) -> List<ShutChoice> {
  claim never panics
  claim are_never_open(result, story.draft, story.draft.choices.size)

  (is_reachable, is_taken) = (story.plot.reachable(), story.plot.taken())
  var listed = List<ShutChoice>()
  for at, choice in story.draft.choices {
    // Each earlier choice is listed if it never opens.
    invariant are_never_open(listed, story.draft, at)

    prove story.draft.never_opens(at)
        == (is_reachable[story.plot.script.choices[at].scene] and not is_taken[at]) by {
      outline.reaches_the_same_scenes(story, choice.scene)
      outline.takes_the_same_choices(story, at)
    }

    if is_reachable[story.plot.script.choices[at].scene] and not is_taken[at] {
      listed.push(ShutChoice { id: choice.id, scene: choice.scene })
    }
  }

  listed
}
