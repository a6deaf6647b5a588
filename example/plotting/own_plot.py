"""Plot the readings of your own sensor."""
plt.plot(np.loadtxt("mine.csv"))
plt.show()
