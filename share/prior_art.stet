// What an exercise's claims are compared with. Everyone in the exercise sees all of it.
import json { Json }
import ./terms { Tree }

pub data PriorArt { tree: Tree = Tree {} }

pub PriorArt is Json
