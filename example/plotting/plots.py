import matplotlib.pyplot

matplotlib.pyplot.plot(readings)
matplotlib.pyplot.show()
