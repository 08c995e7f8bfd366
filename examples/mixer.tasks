# A stage mixer. A tick is a microsecond.

task monitors period 250 deadline 200  # the band's in-ear mix
  block read      15
  block mix       30 reload 10
  block write     15 reload 5

task equalizer period 1000
  block load      30
  block low       45 reload 28
  block mid       45 reload 6
  block high      45 reload 25
  block compress  40 reload 9
  block store     20 reload 14

task reverb period 4000
  block predelay  60
  block comb-1    55 reload 8
  block comb-2    55 reload 40
  block comb-3    55 reload 12
  block comb-4    55 reload 40
  block allpass-1 50 reload 10
  block allpass-2 50 reload 35
  block damp      45 reload 15
  block swap      20 reload 2 locked  # the buffers are half swapped here
  block blend     60 reload 20

task meters period 8000
  block window    70
  block fft-1     60 reload 30
  block fft-2     60 reload 45
  block fft-3     60 reload 18
  block peaks     40 reload 22
  block draw      80 reload 4
