
3952682688 8930 18 2 4958
