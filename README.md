# peakpack

A lossless packer for runs of mass spectra.
