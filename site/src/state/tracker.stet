// Follows each layer's path round the dial, in workers.
import worker
import ./studio
import ./workers
import ../rules/layer { Layer }
import ../rules/path_id { PathId }
import ../rules/track { Track, follow }

// Each track, by the key of its path. It's none for a saved launch that doesn't close.
var tracks = Map<Text, Track?>()

pub fn is_followed(path: PathId) -> Bool { @tracks.has(path.key()) }
pub fn track_of(layer: Layer) -> Track? { try @tracks.get(layer.path().key()) }

live unfollowed =
  studio.design.layers.map(layer => layer.path()).filter(path => not is_followed(path))

pub live has_followed_every_layer = @unfollowed.is_empty()

// A drag can undo a slide on its way, and the layer and its slider would vanish without a track.
live earlier_paths = studio.design.layers.filter_map(layer => layer.earlier_path())

live to_follow = if @has_followed_every_layer {
  @earlier_paths.filter(path => not is_followed(path))
} else {
  @unfollowed
}

task keep_following {
  loop {
    await until not @to_follow.is_empty() and not workers.are_lost

    // A drag passes through many paths. The one that was picked is kept for Reset.
    paths = studio.design.layers.flat_map(layer => [layer.path(), layer.origin]) + @earlier_paths
    @tracks.retain((key, _) => paths.any(path => path.key() == key))
    _ = await all_of(copy @to_follow, path => await follow_path(path))
  }
}

fn follow_path(path: PathId) {
  found = await worker.run(() => follow(path.notch, path.seed)) else return workers.lose()
  @tracks[path.key()] = found
}
