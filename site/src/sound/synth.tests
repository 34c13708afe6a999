expect [57, 60, 69].map(pitch => frequency_of(pitch).to_fixed(2)) == ["220.00", "261.63", "440.00"]
