# grains
Scatters short faded snippets of a recording into an evolving stereo texture.
