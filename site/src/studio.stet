// What's on the plot.
import ./samples { samples }

pub var dataset = samples[0]
pub live cloud = @dataset.cloud() else panic("a sample can be plotted")
